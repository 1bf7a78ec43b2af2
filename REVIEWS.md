# Reviews

## 2027-01-07, at bfff89a
Tried on the built server, with Postgres 15 (ICU 72) on 4 cores:
- Random filings and replats, over 1,000 of them faulty, against separate exact geometry. All agreed
  in their defects, transfers, `parent_ids` and ancestors, and in which new parcels were refused.
- Odd coordinates, owners, filters and ids, paging by 13 sorts, and a search for owners made of each
  cased letter.
- Strangers, another surveyor's filing, repeated keys, eight callers at once, and a kill followed by
  a restart with a higher minimum.
- Correcting a parcel beside 150 of the largest, and cutting off a surveyor who has 1,000 large filings.

No land was lost or given twice, and nobody saw or changed what wasn't theirs. Upgrades weren't tried.

### Bugs, worst first
1. **One surveyor's large pending filings stop a parcel from being divided.**
   - *Input:* register (2000, 0) to (2049, 34), with each coordinate v written as
     (v × 10^35 + 1) / (10^35 + 7). Cut each of its 49 × 34 cells into two triangles, and file that
     1,000 times, which took 91 s. Another surveyor files the whole parcel as one lot. Approve that.
   - *Right answer:* 200 within seconds, and the rest are superseded. Every request is within the
     limits, and a thief with one tablet could send them.
   - *Got:* 503 "it may have been done" after 61 s, with the filing still pending. A second try did
     the same, though the first surveyor's filings were held by then, and suspending that surveyor
     meanwhile took 11 s. After rejecting all 1,000, which took 112 s, the approval took under 0.1 s.
     With whole numbers for coordinates, it succeeds in 18 s.
2. **A search doesn't find some owners by their exact names.**
   - *Input:* register a parcel to "ƛaʔuuk Family Trust". Search with the filter
     `owner = "ƛaʔuuk Family Trust"`, or with `contains`.
   - *Right answer:* that parcel, since it's the same text.
   - *Got:* 200 with no items, though a filter on its `id` finds it. The letter is ƛ (U+019B), which
     Salish and Wakashan languages use. So it goes with ɤ (U+0264), U+1C8A, U+A7CD, U+A7CF, U+A7D3,
     U+A7D5, U+A7DB, U+10D70 to U+10D85 and U+16EBB to U+16ED3.
3. **The largest replat's approval can time out while other parcels are being divided.**
   - *Input:* file the replat of `longest_areas` in test/largest_replats.py, and approve it with a
     deed. Meanwhile three callers each register a small parcel elsewhere, file a cut of it, approve
     that, wait half a second, and repeat.
   - *Right answer:* 200 in about the 23 s that checking it took here, since nothing else touches
     its parents.
   - *Got:* 503 after 63 s, and on a fresh database 503 after 71 s and then 200 after 49 s. With one
     such caller who waited 2 s, it got 200 in 23 s.
4. **Two spellings of an owner that differ only in case count as two owners.**
   - *Input:* register neighbors to "Groß" and "GROẞ" (with U+1E9E). Search with `owner = "Groß"`,
     and file a replat that merges them.
   - *Right answer:* both are found, and there's no transfer. NOTES.md says that case doesn't count,
     in any alphabet.
   - *Got:* only "Groß" is found. The replat has a transfer from "GROẞ" to "Groß", and approving it
     with no deed gets 409. A replat of Turkish "Ali Demir" and "ALİ DEMİR" does the same.

### For the owner to decide
README.md or NOTES.md allows each of these. Each was tried, and could hurt someone.
- **Namesakes are one owner.** A replat that gave all of one John Smith's land to another was approved
  with no transfer and no deed. So was one from "Gross" to "Groß".
- **A slip in an owner's name is permanent.** "Ann Lee " with a space at the end is another owner, so
  merging her two parcels needs a deed. No route mends the name.
- **A correction can leave a sliver that belongs to nobody.** Moving a shared line from x = 100 to
  99.99 on one side got 200 and no warning. That's the harm that SPEC.md names for subdivisions.
- **One clerk can take a parcel alone.** She added a surveyor with a made-up license, filed as him, and
  approved the replat with the deed "x". It left the other owner no lot, and can't be undone.
- **Ending sign-ins doesn't stop a thief who has the password,** who signed in again and confirmed a
  held filing. A reset to the same password is accepted too.
- **A registrar can't be cut off.** Suspending one, or ending their sign-ins, gets 403.
- **A mistyped search answers without warning.** `/parcels?owner=Nobody` lists everyone's parcels, and
  `status = "Active"` finds none.

## 2027-01-07, a second review, at b5b63be
The code is the same, so the four bugs above are still open. They weren't tried again. Tried on the
built server, with Postgres 15 on 4 cores:
- Upgrades from four older builds, each directly and all in turn, with every kind of filing and cut-off.
  One upgrade had 300,000 parcels and 200,000 filings, and took 19 s.
- A river of 1,000 corners among 100,000 parcels, a chain of 3,000 subdivisions, pages of the longest
  areas, and filings in which no two coordinates share a denominator.
- Two copies of the server with 32 callers, database connections dropped under load, and 40 requests
  at once for the longest report.
- Repeating a key after a new sign-in, a cut-off, an approval and an upgrade. Control characters, quotes
  and the longest text in owners, reasons and licenses.
- Cutting off a surveyor who has large filings, while the thief or the rest of the office keeps working.
- Writing to the tables with psql, against the database's rule on deeds.

No land was lost or given twice, and no upgrade changed a record but as README.md says.

### Bugs, worst first
1. **A thief who has made many large filings can't always be cut off.**
   - *Input:* on a fresh database, register a parcel between two wavy lines of 500 corners. Cut it into
     ten bands of 1,000 corners, as `wavy_bands` in test/office.py does, but with every coordinate a
     random negative 40-digit numerator over 9 × 10^39 + 1. Sam files that 900 times, at 1.84 MB each,
     which took 103 s. Then do either of these:
     - (a) A clerk ends Sam's sign-ins. The thief signs in again, and confirms the held filings over
       eight connections. Meanwhile the clerk suspends Sam.
     - (b) The thief does nothing more. One caller registers a small parcel elsewhere, has another
       surveyor file a cut of it, approves that, waits 2 s, and repeats. Meanwhile the registrar
       suspends Sam, ends his sign-ins or resets his password.
   - *Right answer:* 204 within seconds, and then Sam's token gets 401 and his filings are held. That's
     SPEC.md's remedy for a stolen tablet, and every request is within the limits.
   - *Got:* 503 after 11 to 60 s, and the thief's token still works. In (a), all four tries failed, two
     of them on a register of 200,000 filings, and the thief had released hundreds of filings. In (b),
     all seven tries failed, by all three routes, and no filing was held.
   - *It succeeded* in 7 s when nothing else was happening, and in (b) on the large register. So did (b)
     with the first review's filings, whose digits repeat, in under 2 s. Suspending first, as README.md
     advises, also got through on the large register while the thief filed, confirmed or signed in.
2. **The database lets another program save a replat that passes land with no deed.** No route does this.
   - *Input:* take the parcels and lots of the replat that moves a line from x = 100 to 120, from
     "Bo Diaz" to "Ann Lee". In one transaction in psql, as an import would, insert the filing with the
     status `approved` and no deed, insert its two lots, and retire both parents.
   - *Right answer:* the commit fails, as it does if a pending filing is updated to `approved`. README.md
     says that the database checks this "whichever program writes to it".
   - *Got:* it commits. The server then shows an approved filing with a null `deed`, and a transfer
     of 2,000 square feet.

### For the owner to decide
README.md or NOTES.md allows each of these. Each was tried, and could hurt someone.
- **Raising the minimum hides what an approved replat transferred.** One that passed 2,000 square feet
  was approved, and the minimum then went up to 9,000. Its report now has a `sliver` and empty
  `transfers`, and `GET /filings/:id` has no transfers either.
- **A deed can approve the opposite of what the clerk saw.** A replat's report showed 2,000 square feet
  going from Bo to Ann. The parents' shared line was then corrected from x = 100 to 130. Approval with
  Bo's deed got 200, and passed 1,000 from Ann to Bo. The clerk learns that only from the reply.
- **An older build that's left running goes on serving after an upgrade.** A cut-off sent to it got
  204, but the surveyor's rejected filing was then reopened with no hold. README.md says to stop that
  build first, and nothing checks that it was.
