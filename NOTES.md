# Notes

## Open questions
- **How does a parent's geometry change between submission and approval?** The spec doesn't say.
  Here a clerk may correct the boundary of an original parcel until it's retired. A lot that came
  from a subdivision can't be corrected, since that would open a gap beside it.
- **Is a faulty filing turned away when it's submitted?** Here it isn't, because only the geometry
  at approval counts. The surveyor is told its defects at once, and it waits for a clerk.
- **Must the lots lie inside the parent?** The spec's list of conditions would let a lot spill over
  a neighbor and leave a gap of the same size. "Tile the parent" wouldn't, so that's refused.
- **May a boundary touch itself without crossing?** Here it may not, so no parcel has a hole.
- **What is the county minimum?** The spec gives no figure, so it's a setting with no default.

## Rules that must always hold
1. No land is lost or given twice: an approved subdivision's lots cover the parent exactly, with no
   gap, no overlap and nothing outside it, and their exact areas add up to the parent's.
2. No lot is registered that's under the county minimum, or whose boundary crosses itself.
3. A parcel is subdivided only once. It's retired and its lots are registered together, or not at
   all.
4. A filing is judged against the parent as it stands at approval.
5. A faulty filing's report names every gap, overlap and sliver, with exact coordinates.
6. Only a surveyor files, and only a clerk approves.
7. Once a clerk has ended a surveyor's sign-ins, none of that surveyor's tablets works until it
   signs in again.

## Other rules
- An original parcel can't take in registered land. A refusal names parcels that are in the way,
  though perhaps not all. The county minimum doesn't apply to it.
- A correction may give up land, and keeps the former boundary in the table `correction`.
- Lots keep their parent's owner. Nothing changes an owner.
- A filing may have a single lot.
- A filing that's refused at approval stays pending until a clerk rejects it. Approving one marks
  the parent's other pending filings `superseded`, and a retired parcel takes no new ones.
- The minimum that counts is the one that's set at approval.
- A surveyor may have 1,000 pending filings.
- Filings are numbered in one series, so a surveyor can tell how many others have made.
- If boundaries cross so often that the report would be huge (around 10,000 crossings, or fewer
  where many lots pile up), the request gets 422 `too_tangled` with no list, and nothing is saved.
  A true tiling never does.
- An overlap is reported in pieces, one for each set of lots that covers it, and split at the
  parent's boundary.
- A lot that crosses itself is taken to cover what it surrounds an odd number of times. It isn't
  judged as a sliver, and its filing's areas aren't compared.
- A search compares and sorts owners without regard to case, in any alphabet, or to whether an accent
  was typed as one character or two. Accents and punctuation count, so "Pena" doesn't find Peña.
- Two areas or coordinates that agree to 12 decimal places may tie, in a sort or in a filter that
  compares two fields.
- A sign-in lasts 30 days. Ending a surveyor's sign-ins leaves their password and their pending
  filings as they are. If the tablet has the password saved, suspend the account.
- Whoever adds an account chooses its first password, and could sign in as that person until they
  change it. There's no reset for a forgotten one.
- Clerks can't file. A clerk can't end another clerk's sign-ins, but a registrar can.
