# Parcel Subdivision Registry

This is an HTTP service for a county's land records office. When a parcel is divided, a sliver left
between two lots belongs to nobody, and becomes a lawsuit decades later. The registry prevents that
by checking each subdivision in exact fractions of a foot.

A surveyor submits a *filing*, which names a *parent* parcel and draws the *lots* that are to
replace it. The registry reports its *defects*, such as gaps, overlaps and lots that are too small.
If there are none, a clerk can approve it, which retires the parent and registers each lot as a new
parcel. A *replat* is a filing with several parents, which merges parcels or moves the lines between
them.

## Running it
These commands build the server and start it on a development database. Postgres has to be
installed.

    stet build
    export MIN_LOT_AREA=1000   # the county minimum, in square feet
    export REGISTRAR_NAME=rita REGISTRAR_PASSWORD='a long first password'
    kit/bin/with-database tmp/main

It prints `ready 8080` once it's listening on 127.0.0.1:8080, and HOST and PORT change that address.
MIN_LOT_AREA is required. The other two settings create the first account, which is a *registrar's*.
A registrar is a clerk who can also add and suspend clerks, and reset passwords.

To use a database of your own, set DATABASE_URL and run tmp/main by itself. It needs Postgres 14 or
later, in UTF-8 and built with ICU, as the usual packages are. The server creates its own tables.

### Dividing a parcel
Run the rest in another shell, with curl 7.82 or later. The ids assume a new database. First Rita
signs in, adds the surveyor Sam, and registers a triangle of land to Ann Lee.

    post() { curl -s -w '\n' "127.0.0.1:8080$2" -H "Authorization: Bearer $1" --json "${3:-}"; }
    get() { curl -s -w '\n' "127.0.0.1:8080$2" -H "Authorization: Bearer $1"; }
    log_in() { post none /login "$1" | sed 's/.*"token":"\([^"]*\)".*/\1/'; }

    rita=$(log_in '{"name": "rita", "password": "a long first password"}')
    post $rita /surveyors '{"name": "sam", "password": "known only to sam", "license": "LS-1"}'
    post $rita /parcels '{"owner": "Ann Lee", "boundary":
      [{"x":"0","y":"0"}, {"x":"100","y":"0"}, {"x":"0","y":"100"}]}'

The parcel's reply has `"id":1` and `"area":"5000"`. Sam now cuts it in two, a third of the way
along its base. But in one lot he rounds that third to 33.33.

    sam=$(log_in '{"name": "sam", "password": "known only to sam"}')
    post $sam /filings '{"parent_id": 1, "lots": [
      [{"x":"0","y":"0"}, {"x":"33.33","y":"0"}, {"x":"0","y":"100"}],
      [{"x":"100/3","y":"0"}, {"x":"100","y":"0"}, {"x":"0","y":"100"}]]}'

The reply lists two defects. The one with `"kind":"gap"` outlines the thin triangle that he left
out, and `"kind":"areas_differ"` says that the lots don't add up. So he files it exactly, and Rita
approves.

    post $sam /filings '{"parent_id": 1, "lots": [
      [{"x":"0","y":"0"}, {"x":"100/3","y":"0"}, {"x":"0","y":"100"}],
      [{"x":"100/3","y":"0"}, {"x":"100","y":"0"}, {"x":"0","y":"100"}]]}'
    post $rita /filings/2/approve
    get $rita '/parcels?x=50&y=10&sort=area'

This filing has `"defects":[]`, and its approval gives the new parcels as `"lot_ids":[2,3]`. The
search finds two parcels at that point: the new parcel 3, and parcel 1, which has
`"status":"retired"`.

### Moving a lot line
Rita registers Bo Diaz's land next door, as parcel 4. Sam then files a replat in which Ann's parcel
3 gives Bo a strip. `owner_from` says which parent each lot takes its owner from.

    post $rita /parcels '{"owner": "Bo Diaz", "boundary":
      [{"x":"100","y":"0"}, {"x":"100","y":"100"}, {"x":"0","y":"100"}]}'
    post $sam /filings '{"parent_ids": [3, 4], "owner_from": [3, 4], "lots": [
      [{"x":"100/3","y":"0"}, {"x":"90","y":"0"}, {"x":"0","y":"100"}],
      [{"x":"90","y":"0"}, {"x":"100","y":"0"}, {"x":"100","y":"100"}, {"x":"0","y":"100"}]]}'

The reply has `"transfers":[{"lot":2,"parent_id":3,"from":"Ann Lee","to":"Bo Diaz","area":"500"}]`.
Since land passes to another owner, the approval needs a deed.

    post $rita /filings/3/approve '{"deed": "Book 12, page 40"}'
    get $rita '/parcels?from=3'

The approval gives `"lot_ids":[5,6]`. The search finds both, since each has land from parcel 3.

## Parcels and coordinates
Coordinates are feet on the county grid. They're written as text, such as `"12"`, `"12.75"` or
`"-51/4"`, with up to 40 digits a number. A boundary has 3 to 1,000 corners in either direction, and
doesn't repeat the first at the end.

An *original* parcel is one that a clerk registered, and every other is a lot of an approved filing.
A clerk can correct an original parcel's boundary, but not a lot's. A correction only mends the
record, so it takes no deed and shows no transfer. A sale between neighbors calls for a replat
instead.

Two names are one owner if they differ only in case, in any alphabet, or in whether an accent was
typed as one character or two. A name doesn't tell its language, so i, I, ı and İ are one letter,
and ß, ẞ and ss are the same. That makes "Gross" and "Groß" one owner. Other accents count, as do
spaces and punctuation, so "Pena" and "Peña" are two. Searches and replats both go by this rule, and
every name is shown as it was typed.

## Filings
A filing has up to 10,000 corners. It's `pending` until a clerk makes it `approved` or `rejected`.
An approval retires all of the filing's parents, and every other pending filing that names any of
them becomes `superseded`. A surveyor sees only their own filings. A tablet that repeats a filing
with the same `Idempotency-Key` header files it once.

### Defects
A filing's *report* lists its `defects`, and each has a `kind`. Lots are numbered from 1, and a
*sliver* is a lot under the county minimum.

| Kind | It has |
|-|-|
| `gap` | The `boundary` and `holes` of land in the parents that no lot covers |
| `overlap`, `outside_parent` | The same, and the `lots` that cover that land |
| `sliver` | The `lot`, its `boundary` and `area`, and the `minimum` |
| `self_crossing` | The `lot`, and the point `at` which it crosses or touches itself |
| `areas_differ` | The `parent_area`, which for a replat is their sum, and the `lots_area` |
| `wrong_parent` | A replat's `lot`, and the `parent_id` of its `owner_from`, with which it shares no land |

An approved filing's report has no defects, and keeps any transfers of land that its approval gave,
whatever the minimum is now. If an older build approved it, its owners are compared by today's rule.
Any other filing's report goes by the parents and the minimum as they now stand.

A report is exact, so it can still name a point of over 40 digits, as where lots have been divided
many times. A filing can't use that point, so the surveyor has to choose a shorter one on that side.

### Replats and deeds
A replat has `parent_ids`, which names 2 to 100 different parcels, and `owner_from`, which names one
of them for each lot. The lot takes that parent's owner, spelled as it is there, just as an ordinary
filing's lots take their one parent's. The parents needn't touch, and may surround other land, but
the lots have to tile their land taken together.

A report's `transfers` has an entry for each lot and parent that share land and have different
owners, by lot and then parent. Each has the `lot`, the `parent_id`, the owners `from` and `to`, and
the exact `area`. It's empty while there are defects. Touching is never sharing land.

An approval that has transfers needs a `deed` of up to 200 characters. Without one it gets 409
`needs_deed`, if nothing else is wrong, and the filing stays pending. A filing shows its `deed`, or
null.

### Holds
Ending a surveyor's sign-ins, suspending them or resetting their password *cuts them off*, and holds
all their pending filings, since a thief may have made those. Signing out or changing one's own
password holds nothing.

A held filing has `is_held` true. It's still `pending`, and can be rejected or superseded, but
approving it gets 409 `held`, whatever its defects. Only its surveyor's confirmation releases it,
and lifting a suspension doesn't.

### Reopening
A clerk can take a rejection back by reopening the filing, which keeps its id and `filed_at`, and so
its place in the queue. Its `reopenings` has each rejection that was taken back, oldest first, with
that rejection's `reason`, `decided_by` and `decided_at`, and with `reopened_by` and `reopened_at`.
Reopening gets 409 `not_rejected` for any other status, then `retired` if a parent is, and then
`too_many_pending` if its surveyor has 1,000 pending. It comes back held if its surveyor has been
cut off since they made it or last confirmed it. So may one that was rejected by an older build, as
NOTES.md says.

## Searching and tracing
A search takes a `filter`, such as `owner contains "lee" and status = "active" and area >= 5000`,
and a `sort`, such as `-area,id`. Their fields are `id`, `owner`, `status`, `area`, `parent_id`,
`lot_number`, and the extent's `west`, `south`, `east` and `north`. Comparing with a number is exact,
and one of more than 12 decimal places is refused. `x` and `y` keep the parcels that have that point
inside or on their boundary, and `from` keeps those with that id in their `parent_ids`.

Parcels, filings and approvals have `parent_ids`, in ascending order. A parcel's are those of its
filing's parents that it shares land with. A replat's own `parent_id` is null, and its lot's is that
lot's `owner_from`.

A parcel's *lineage* traces it back. Its `chain` follows `parent_id`, and its `ancestors` has every
earlier parcel that `parent_ids` leads to, once each, highest id first.

## If a tablet is stolen
Take it that the thief has the password too. `GET /surveyors` gives the surveyor's id.

1. **A clerk suspends the surveyor at once,** by `PUT /accounts/:id/suspension`. That ends their
   sign-ins and holds their pending filings. Only ending the sign-ins isn't enough, since a thief
   with the password could sign in again and confirm filings.
2. **A registrar resets the password,** by `PUT /accounts/:id/password`. Choose one that the account
   has never had, and tell the surveyor in person, or in some way that the tablet can't receive.
3. **A clerk lifts the suspension,** by `DELETE /accounts/:id/suspension`, but only after the reset.
4. **The surveyor signs in** on another device, and chooses their own password by `POST /password`.
5. **The surveyor goes through `GET /filings?status=pending`,** and looks at each one's lots. They
   confirm those that they made themselves, by `POST /filings/:id/confirm`.
6. **A clerk rejects the rest,** which `GET /filings?status=pending&surveyor_id=…` shows as held.
7. **They both check `GET /filings?status=approved&surveyor_id=…`** for any that were filed since
   the theft. An approval can't be undone here, so the office has to take those up by other means.

## Routes
Bodies and replies are JSON. A list has up to 100 `items`, and its `next` goes in `?after=` to get
the next page.

| Route | Who | What it does |
|-|-|-|
| `POST /login` | anyone | Takes `name` and `password`, and gives a bearer `token` |
| `POST /logout`, `POST /password` | signed in | The second takes `old_password` and `new_password` |
| `POST /clerks` | registrar | Takes `name` and `password` |
| `POST /surveyors` | clerk | Takes those and a `license` that no account has, whatever its case or outer spaces |
| `GET /surveyors`, `GET /accounts` | clerk | Lists licenses, or all accounts |
| `DELETE /accounts/:id/sessions` | clerk | Ends all of a surveyor's sign-ins |
| `PUT` or `DELETE /accounts/:id/suspension` | clerk | Keeps them out, or lets them back |
| `PUT /accounts/:id/password` | registrar | Sets a surveyor's or an ordinary clerk's `new_password`, and ends their sign-ins |
| `POST /parcels` | clerk | Registers an original parcel, with an `owner` and a `boundary` |
| `PUT /parcels/:id/boundary` | clerk | Corrects an original parcel's `boundary` |
| `GET /parcels/:id` | signed in | A parcel, with its boundary and exact area |
| `GET /parcels` | clerk | Searches, as "Searching and tracing" says |
| `GET /parcels/:id/lineage` | clerk | Its `chain` back to an original parcel, and all its `ancestors`, with each filing |
| `POST /filings` | surveyor | Takes `lots` and `parent_id`, or a replat's fields, and gives an `id`, `defects` and `transfers` |
| `GET /filings` | signed in | Oldest first, by `status`, `surveyor_id`, or any parent as `parent_id` |
| `GET /filings/:id`, `GET /filings/:id/defects` | signed in | Its `lots`, `owner_from` and `reopenings`, or its report of `defects` and `transfers` |
| `POST /filings/:id/approve` | clerk | May take a `deed`. Gives the new `lot_ids` and the `transfers`, or 422 with the `defects` |
| `POST /filings/:id/reject` | clerk | Takes a `reason` |
| `POST /filings/:id/reopen` | clerk | Takes a rejection back, and gives the filing, which is `pending` again |
| `POST /filings/:id/confirm` | its surveyor | Releases a held filing, or gives 409 `decided` |

## Limits
- Checking the largest filing takes two or three seconds, and the largest replat about twelve. One
  with tens of thousands of defects can take ten, and over 1 GB of memory.
- If boundaries cross around 10,000 times, or fewer where many lots pile up, the filing gets 422
  `too_tangled`, and nothing is saved. A filing with many corners is allowed more, and a true tiling of
  one parent never gets that. The reply's `defects` then has one `self_crossing` for each lot that
  crosses or touches itself, and nothing else. It's empty if no lot does.
- Even a sound replat gets `too_tangled` if its old and new lines cross at over 2,000 points. A point
  that's a corner of a lot or a parent doesn't count.
- If a replat's parents have over 10,000 corners in all, checking it gets 422 `too_large`.
- The largest replat's approval can get 503 while other parcels are being divided. See whether the
  filing is still pending, and if so, approve it when the office is quiet.

## Upgrading
Stop the older build before you start a newer one on its database. Nothing checks that an older
build was stopped, and one that's left running can cut a surveyor off without holding all that it
should.

The new build upgrades the database as it starts. That may copy every parcel and every filing's
lots, so leave disk space for those. The older build may then refuse to start again.

If the older build's filings didn't show `is_held`, the upgrade holds the pending filings of
surveyors who are suspended. If anyone else's tablet was stolen before then, end their sign-ins once
more, which holds theirs.

## What's proved, and what's only tested
`stet prove` checks the proofs, which cover every input. `stet test --scripts` runs the tests, which
try only some.

These are proved of the function that decides an approval, whenever it approves:
- No land is lost or given twice. Every point of a parent is in exactly one lot, and no other point
  is in any.
- A lot that takes any land from another owner's parent has a transfer from that parent. Every
  transfer names those two owners, and has the exact area of the land that its lot and parent share.
- Without a deed there are no transfers, and no land passes to another owner.
- No lot's boundary crosses, touches or retraces itself.
- The lots' exact areas, by the shoelace formula, add up to the parents', and none is under the
  minimum. That includes the arithmetic on fractions, whether or not they're in lowest terms.
- The parents were all active, and the filing was pending and not held. Afterward they're all
  retired, and it's approved with the deed that was given. Of the other filings that were found for
  those parents, the pending ones are superseded, and the decided ones are as they were.
- The lots to register are the ones that were filed, numbered in order. Each has the owner of its
  `owner_from`, or of an ordinary filing's parent.

The first three assume that a replat's parents don't overlap, which is only tested. A point on the
line between two lots counts as in just one, as src/plane.stet defines.

**An owner is only a name.** Two people with the same name count as one owner, so land can pass
between them with no transfer and no deed. Deciding whether two names are the same is only tested.

It's also proved that this function changes nothing when it refuses. And it does approve a pending
filing that isn't held, if its parents are active, the check finds no defects, and it has a deed or
no transfers. That the check finds none in a sound filing is only tested.

Of a search by location, just one part is proved: the test of whether a point is inside or on one
boundary. Finding the boundaries to test is only tested.

The proofs stop at those functions' arguments and results. They don't cover reading a request, or
loading and saving rows. Nor do they rule out a panic or a timeout, such as the largest replat's.

These are checked on every call, and a request that broke one would get 500 and save nothing:
- That lots which were found not to tile have at least one defect to name.
- That a replat with no defects was cut into pieces that tile each parent and each lot. What's proved
  of a replat's land, its transfers and its lots' boundaries rests on this check.
- That the check of a tiling has sorted its corners.

The database checks these before each commit, whichever program writes to it:
- A parcel is retired just if it's a parent of an approved filing, and just if it's in a lot's
  `parent_ids`. It's never a parent of two approved filings.
- A filing's saved lots have its boundaries and its `owner_from`, in its order.
- A replat isn't updated to `approved` without a deed if a lot's owner differs from that of any of its
  `parent_ids`.
- Retired parcels, approved or superseded filings and lots' boundaries aren't updated. Nor are any
  filing's `lots` and `owner_from`.
- A rejected filing is updated only to make it pending, and only if its `reopenings` has that
  rejection. Those entries aren't updated or deleted.
- A held filing isn't approved, and a decided one isn't held.

The database doesn't check the deed of a replat that another program inserts as already approved. Nor
does it check geometry, or stop another program from deleting a parcel with all of its history.
Another program can also replace a pending filing's lots, by deleting them and inserting others.

These are only tested:
- That the check passes every true tiling, and that a report names and outlines every gap, overlap,
  spill, sliver and self-crossing. Both are tried on random shapes, and regions are compared with
  plain counting.
- That a replat's `wrong_parent` defects and its lots' `parent_ids` are right, and that its transfers
  come in order and once each. These are compared with plain counting too.
- That a filing that's too tangled is told of just the lots that cross or touch themselves.
- That an approval is given the parents and the minimum as they then stand, and finds all its rivals,
  and that it and their statuses are saved whole or not at all, under races and crashes.
- That original parcels never overlap or cross themselves, even when two clerks act at once.
- That every route checks its caller's role, and that a surveyor learns nothing of another's filing
  but that it exists.
- That a sign-in ends after 30 days or when a clerk ends it, even if a filing is under way.
- That cutting a surveyor off holds just their pending filings, and that only their confirmation
  releases one, even when a cut-off races a filing, a confirmation or an approval.
- That reopening changes no parcel and no other filing, releases no hold, and leaves no filing pending
  with a retired parent, even when it races an approval or a cut-off.
- That after a reset neither the old password nor an earlier sign-in works, even if a thief is
  signing in or changing the password just then.
- That a cut-off, or a rival's approval, takes under ten seconds with 900 to 1,000 of the largest
  filings pending, while the office is busy, and that a cut-off does while a thief is confirming them.
  That test is slow/many_large_filings.py, which is run by hand. The usual tests check that neither
  reads those filings' lots.
- That changing the minimum leaves an approved filing's report as it was.
- That a name finds its parcel as it was typed, and that searches and replats agree on who is the same
  owner. Both are tried on every letter that has a case.
- That a license gets no second account, even when two clerks act at once.
- That fractions are read exactly and printed in lowest terms, and that searches and lineages are right.
- That the largest requests succeed one at a time, even if the server stalls for a few seconds, and
  that a search by location does where 1,500 of the largest parcels are near the point.
