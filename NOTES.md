# Notes

## Open questions
- **How does a parent's geometry change between submission and approval?** The spec doesn't say.
  Here a clerk may correct the boundary of an original parcel until it's retired. A lot that came
  from a subdivision can't be corrected, since that would open a gap beside it.
- **Is a faulty filing turned away when it's submitted?** Here it isn't, because only the geometry
  at approval counts. The surveyor is told its defects at once, and it waits for a clerk.
- **Must the lots lie inside the parent?** The spec's list of conditions would let a lot spill over
  a neighbor and leave a gap of the same size. "Tile the parent" wouldn't, so that's refused.
- **May a boundary touch itself without crossing?** Here it may not, so no parcel has a hole.
- **What is the county minimum?** The spec gives no figure, so it's a setting with no default.

## Rules that must always hold
1. No land is lost or given twice: an approved subdivision's lots cover the parent exactly, with no
   gap, no overlap and nothing outside it, and their exact areas add up to the parent's.
2. No lot is registered that's under the county minimum, or whose boundary crosses itself.
3. A parcel is subdivided only once. It's retired and its lots are registered together, or not at
   all.
4. A filing is judged against the parent as it stands at approval.
5. A faulty filing's report names every gap, overlap and sliver, with exact coordinates.
6. Only a surveyor files, and only a clerk approves.
7. Once a clerk has ended a surveyor's sign-ins, none of that surveyor's tablets works until it
   signs in again.
