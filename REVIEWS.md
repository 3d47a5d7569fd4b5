# Reviews

## 2027-01-09, of 46c6996

One small bug was found. The first point under "For the owner to decide" matters more.

**What was tried**
- 1,200 random files, with ties, identical sherds, slips and detection limits, against a fresh Python
  version of METHOD.md. That covered the strays, `--distances`, 28,000 rows of `--why`, the list's hints
  and whether a fragment inside a drawn outline is a lookalike, with and without `--set-aside`, and with
  rows and columns shuffled. Only bug 1 differed.
- Names with markup, control characters, line breaks and formula signs; readings from 5e-324 to 1e308;
  other encodings and line endings; and files that were empty, doubled or cut short.
- `-o` at the input, a link, a descriptor and 20 kinds of readings file; a full disk; and piping the
  program into itself.
- 100,000 sherds, 5,000 workshops, 50,000 fragments and 600 elements, one at a time. No run took over 3 s.

### Bug 1 (minor): a range can have the wrong end when a reading equals a stand-in

    sample,workshop,Al,Fe,Cs
    a,Bay,8.1,4.4,<3
    b,Bay,8.4,4.3,1.95
    c,Bay,7.9,4.6,2.2
    jug,,8.2,4.4,20

- **Right answer:** with `--why`, `lowest` is `<3`. Its stand-in is 0.65 × 3 = 1.95, and NOTES.md ranks it
  "just below a measured reading that equals that".
- **What it did:** `jug,Bay,39.25,4.30,Cs,20,1.95,2.2,0.23`, and in the picture, `Bay has 1.95 to 2.2`.
  With 1.8 in place of 2.2, `highest` is `<3`, and should be 1.95.

`<0.012` with 0.0078 goes wrong too, but `<2` with 1.3 is right. No distance or match is affected.

### For the owner to decide

These follow the tickets or the notes, but could hurt a user. The worst is first.

1. **An ordinary detection limit can make many true sherds strays.** In examples/valley.csv, write `<2.6`
   for every Cs below 2.6, as a less sensitive instrument would, and give the lamp a Cs of 2.8. Six of Red
   Quarry's 15 sherds become strays, which is every one whose Cs was measured. `--set-aside` then turns the
   lamp from likely (2.09, limit 5.75) to unassigned (6.92, limit 5.87). In simulated workshops with 5%
   noise, and one element below its limit in a quarter to three quarters of the sherds, 23 to 41 true sherds
   in 100 were strays. With `--set-aside`, only 50 to 77 true fragments in 100 matched. README.md says "a few
   true sherds in 100", and names only uneven noise as an exception. Should the check allow for substituted
   readings, or README.md warn of this?
2. **So can elements that rise and fall together in a small workshop.** With 3% noise, one shared cause
   that moves each element by about 15%, and 10 or 30 elements, 10 to 26 true sherds in 100 were strays
   in workshops of four or five. README.md doesn't warn of this either.
3. **One slip in a workshop of three gives false matches, and `--distances` and `--why` don't warn.** Keep
   only HB-01 to HB-03 of Harbour, and type 88.8 for HB-01's Mn. Six of the eight fragments then match
   Harbour, where one did. Only the picture's key and `--strays` say that it wasn't checked. Two clays with
   12 sherds each under one name (River Bend's, and HK-01 to HK-12) give no strays either.
4. **A high limit in one sherd hides a range's real end.** With `<20` for HB-01's Cs, Harbour's Cs runs from
   3.09 to `<20`, and the highest that was measured, 5.08, isn't shown. This is NOTES.md's open question.
5. **`--why` can blame a reading that was never measured.** With `<20` for the jug handle's Cs, it's at odds
   with Harbour's 3.09 to 5.08, all of which is below 20. And a row about another element shows no sign of
   a substituted reading, as with the flask's four rows.
6. **An unlisted word for unknown origin makes a workshop.** With `n.d.` or `unprovenanced` for every fragment
   but F7, those seven get no finding, and the tile is "likely n.d.". An earlier ticket said to guess no further.
7. **`-o` replaces readings that the program can't read,** and exits with 0: UTF-16, tabs, semicolons, a title or
   `sep=,` above the header, or a blank first row in a file whose lines end in CR alone. README.md warns of
   this, but rule 7 in NOTES.md says "never".
8. **The tables put `'` before a name such as `-F5`, `+F5`, `=F5` or `@F5`.** That keeps a spreadsheet from
   running it, but it no longer equals the name in the readings, and no page says so.
