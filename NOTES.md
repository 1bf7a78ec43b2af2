# Notes

## Rules that must always hold
1. No land is lost or given twice. An approved filing's lots cover its parents exactly, with no gap
   and no overlap, and their exact areas add up to the parents'. A lot that spills outside the
   parents is refused, even if the areas add up.
2. No lot under the county minimum is registered. No parcel's boundary crosses or touches itself, so
   no parcel has a hole.
3. All of a filing's parents are retired and its lots are registered together, or not at all. A
   retired parcel is never the parent of a second approved filing, or of a pending one, even when
   requests race.
4. A filing is judged against its parents and the minimum as they stand at approval. From then on,
   whatever the minimum becomes, its report has no defects, and has the `transfers` that its approval
   gave, less any between names that now count as one owner.
5. A faulty filing's report names every gap, overlap and sliver, with exact coordinates. If it's too
   tangled for that, the refusal names each lot that crosses or touches itself.
6. Only a surveyor files, and only a clerk approves or reopens.
7. Ending a surveyor's sign-ins, suspending them and resetting their password each cut them off, and
   none of their earlier sign-ins works after that. After any account's reset, no earlier sign-in
   works, and nor does the old password, unless the reset repeats it.
8. A filing made before its surveyor was last cut off is held, and is never approved, unless that
   surveyor has confirmed it since. That's so even when requests race, and even if it was rejected
   and reopened. Older builds kept no record of cut-offs, so these apply to what they saved:
   - For a pending filing from before filings could be held, only a suspension that was in force at
     that upgrade counts.
   - A filing that was rejected before filings could be reopened comes back held, unless at that
     upgrade its surveyor had never been cut off or changed their password, or still had a sign-in
     from before it was filed.
9. Land passes to another owner only by an approval with a deed, and that approval's `transfers`
   gives exactly the land that passed. A correction mends the record, and isn't land that passes, so
   it needs no deed.
10. Only a rejection can be taken back, so approved and superseded filings are final. Reopening
    changes no parcel and no other filing, and no rejection is ever lost from the record.
11. However many large filings a surveyor has pending, a clerk can cut them off, and can approve
    someone else's sound filing for the same parcel.
12. A parcel is always found by its owner's name as it was typed, and searches and replats agree on
    who is the same owner.

## Other rules

### Parcels
- An original parcel can't take in registered land. A refusal names parcels that are in the way,
  though perhaps not all. The county minimum doesn't apply to it.
- Land between original parcels may be unregistered, and a clerk gets no warning of it.
- A parcel can be corrected only until it's retired. A correction may give up land, and keeps the
  former boundary in the table `correction`.
- Registering or correcting a parcel gets 422 `too_tangled` at the same limit as a filing, but with
  no `defects`.
- Nothing changes a parcel's owner, even to mend a mistake in the name.
- Upgrading Postgres or ICU doesn't recompute how stored owners compare. A composed letter that
  Postgres doesn't know differs from its two-character spelling.

### Filings
- A filing may have a single lot, and a replat may leave one of its parents' owners with no lot.
- In a filing or an approval, a field that's null counts as left out. An approval's body may be
  empty, but any other has to be a JSON object with at most a `deed`.
- A deed is kept as it was typed. Nothing checks that it exists, or that it's used only once.
- A correction made after a clerk reads a replat's report can change or reverse its transfers, and
  the deed is still accepted.
- A faulty filing is kept. Its surveyor is told the defects at once, and it waits for a clerk. If
  it's refused at approval, it stays pending.
- A surveyor may have 1,000 pending filings, counting those that are held or were reopened.
- A filing may be reopened any number of times, by any clerk, and a body that's sent is ignored.
- Filings are numbered in one series, so a surveyor can tell how many others have made.
- An `Idempotency-Key` is remembered for a day. A repeat gets the first reply, even if the filing
  has since been held or decided, and releases nothing. If the reply was over 1 MiB, a repeat
  gets 409 `already_done` in place of it, and the filing is in `GET /filings`.

### Reports
- A replat with defects is told of them, even if mending those would leave it too tangled to accept.
- An overlap is reported in pieces, one for each set of lots that covers it, and split at the
  edge of the parents' land.
- A lot that crosses itself is taken to cover what it surrounds an odd number of times. It isn't
  judged as a sliver, and its filing's areas aren't compared. In a replat it can have `wrong_parent`.

### Searches
- A search sorts owners by the same rule that it compares them by, which README.md gives.
- Two areas or coordinates that agree to 12 decimal places may tie, in a sort or in a filter that
  compares two fields.
- An unknown query parameter is ignored, so `/parcels?owner=Lee` lists every parcel. A filter on a
  status that doesn't exist, such as "Active", finds none.

### Accounts
- A sign-in lasts 30 days. An account has up to 20, and another ends the one used least recently.
- A license has one account, even if that's suspended. Two licenses are the same if they differ only
  in case, in any alphabet, in whether an accent was typed as one character or two, or in white space
  at either end. Each is shown as it was typed.
- In licenses, unlike owners' names, İ and I differ.
- Accounts that shared a license before an upgrade keep working. All but one are marked
  `is_duplicate` in the table `surveyor`, and suspending one doesn't suspend the others.
- The office vouches for the surveyors that it adds. Nothing checks a license with the licensing
  board, or that a surveyor and a clerk are different people.
- Whoever adds an account or resets its password chooses that password, and could sign in as that
  person until they change it.
- A clerk can't end another clerk's sign-ins, but a registrar can.
- Nobody may reset a registrar's password or suspend them. The settings can only add another
  registrar.
