# Notes

## Rules that must always hold
1. No land is lost or given twice: an approved filing's lots cover its parents exactly, with no gap,
   no overlap and nothing outside them, and their exact areas add up to the parents'. An ordinary
   filing has one parent, and a replat has several.
2. No lot is registered that's under the county minimum, or whose boundary crosses or touches
   itself.
3. No parcel is the parent of two approved filings, even when requests race. All of a filing's
   parents are retired and its lots are registered together, or not at all.
4. A filing is judged against its parents as they stand at approval.
5. A faulty filing's report names every gap, overlap and sliver, with exact coordinates. If it's too
   tangled for that, the refusal names each lot that crosses or touches itself.
6. Only a surveyor files, and only a clerk approves.
7. Once a clerk has ended a surveyor's sign-ins, none of that surveyor's tablets works until it
   signs in again.
8. A filing made before its surveyor was last cut off is never approved unless that surveyor has
   confirmed it since, even when requests race. Ending their sign-ins, suspending them and resetting
   their password each cut them off. Of the cut-offs from before filings could be held, only the
   suspensions that were in force at that upgrade count.
9. After a reset, no earlier sign-in works, and nor does the old password. But a reset may repeat the
   old password, which then works as the new one.
10. Land passes to another owner only by an approval with a deed, and that approval's `transfers`
    gives exactly the land that passed. A correction mends the record, and isn't land that passes, so
    it needs no deed.
11. Only a rejection can be taken back, and only by a clerk. Approved and superseded filings are final.
12. Reopening changes no parcel and no other filing, and no rejection is ever lost from the record.
13. No filing is left pending with a retired parent, even when requests race.
14. A reopened filing is held if its surveyor has been cut off since making or confirming it, and an
    older build's rejection is held when in doubt.
15. However many large filings a surveyor has pending, a clerk can cut them off, and can approve
    someone else's sound filing for the same parcel.
16. Changing the minimum never changes an approved filing's report. It has no defects, and the
    `transfers` that its approval gave, less any between names that now count as one owner.
17. A parcel is always found by its owner's name as it was typed, and searches and replats agree on
    who is the same owner.

## Other rules
- An original parcel can't take in registered land. A refusal names parcels that are in the way,
  though perhaps not all. The county minimum doesn't apply to it.
- Land between original parcels may be unregistered, and a clerk gets no warning of it.
- Only an original parcel is corrected, and only until it's retired. A correction may give up land,
  and keeps the former boundary in the table `correction`.
- No boundary may touch itself, so no parcel has a hole.
- A lot takes the owner of its parent, or in a replat that of its `owner_from`, spelled as it is
  there. Nothing changes a parcel's owner, even to mend a mistake in the name.
- A replat may leave one of its parents' owners with no lot.
- In a filing or an approval, a field that's null counts as left out. An approval's body may be
  empty, but any other has to be a JSON object with at most a `deed`.
- A deed is kept as it was typed. Nothing checks that it exists, or that it's used only once.
- A filing may have a single lot.
- Lots lie inside the parents. One that spills over is refused, even if the areas add up.
- A faulty filing is kept. Its surveyor is told the defects at once, and it waits for a clerk.
- A filing that's refused at approval stays pending until a clerk rejects it. Approving one marks
  its parents' other pending filings `superseded`, and a retired parcel takes no new ones.
- The county minimum is a required setting. The one that counts is the one that's set at approval.
- A surveyor may have 1,000 pending filings, counting those that are held or were reopened.
- A filing may be reopened any number of times, by any clerk, and a body that's sent is ignored.
- Older builds kept no record of cut-offs for rejected filings. So one that they rejected is held
  when it's reopened, unless at the upgrade its surveyor had never been cut off or changed their
  password, or still had a sign-in from before it was filed.
- Filings are numbered in one series, so a surveyor can tell how many others have made.
- Registering or correcting a parcel gets 422 `too_tangled` at the same limit as a filing, but with
  no `defects`.
- A replat with defects is told of them, even if mending those would leave it too tangled to accept.
- An overlap is reported in pieces, one for each set of lots that covers it, and split at the
  edge of the parents' land.
- A lot that crosses itself is taken to cover what it surrounds an odd number of times. It isn't
  judged as a sliver, and its filing's areas aren't compared. In a replat it can have `wrong_parent`.
- A search sorts owners by the same rule that it compares them by, which README.md gives.
- Two areas or coordinates that agree to 12 decimal places may tie, in a sort or in a filter that
  compares two fields.
- An unknown query parameter is ignored, so `/parcels?owner=Lee` lists every parcel. A filter on a
  status that doesn't exist, such as "Active", finds none.
- An `Idempotency-Key` is remembered for a day. A repeat gets the first reply, even if the filing
  has since been held or decided, and releases nothing. If the reply was over 1 MiB, a repeat
  gets 409 `already_done` in place of it, and the filing is in `GET /filings`.
- A sign-in lasts 30 days. An account has up to 20, and another ends the one used least recently.
- Ending a surveyor's sign-ins leaves their password as it is. A thief who has that can sign in
  again, and confirm filings.
- A license has one account, even if that's suspended. Two licenses are the same if they differ only
  in case, in any alphabet, in whether an accent was typed as one character or two, or in white space
  at either end. Each is shown as it was typed.
- Accounts that already shared a license keep working. All but one are marked `is_duplicate` in the
  table `surveyor`, and suspending one doesn't suspend the others.
- The office vouches for the surveyors that it adds. Nothing checks a license with the licensing
  board, or that a surveyor and a clerk are different people.
- Whoever adds an account or resets its password chooses that password, and could sign in as that
  person until they change it.
- Clerks can't file. A clerk can't end another clerk's sign-ins, but a registrar can.
- Nobody may reset a registrar's password or suspend them. The settings can only add another
  registrar.
