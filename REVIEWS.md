# Reviews

## 2027-01-09, of 46c6996

One small bug was found. The first point under "For the owner to decide" matters more.

**What was tried**
- 1,200 random files, with ties, identical sherds, slips and detection limits, against a fresh Python
  version of METHOD.md. That covered the strays, `--distances`, 28,000 rows of `--why`, the list's hints
  and whether a fragment inside a drawn outline is a lookalike, with and without `--set-aside`, and with
  rows and columns shuffled. Only bug 1 differed.
- Names with markup, control characters, line breaks and formula signs; readings from 5e-324 to 1e308;
  other encodings and line endings; and files that were empty, doubled or cut short.
- `-o` at the input, a link, a descriptor and 20 kinds of readings file; a full disk; and piping the
  program into itself.
- 100,000 sherds, 5,000 workshops, 50,000 fragments and 600 elements, one at a time. No run took over 3 s.

### Bug 1 (minor): a range can have the wrong end when a reading equals a stand-in

    sample,workshop,Al,Fe,Cs
    a,Bay,8.1,4.4,<3
    b,Bay,8.4,4.3,1.95
    c,Bay,7.9,4.6,2.2
    jug,,8.2,4.4,20

- **Right answer:** with `--why`, `lowest` is `<3`. Its stand-in is 0.65 × 3 = 1.95, and NOTES.md ranks it
  "just below a measured reading that equals that".
- **What it did:** `jug,Bay,39.25,4.30,Cs,20,1.95,2.2,0.23`, and in the picture, `Bay has 1.95 to 2.2`.
  With 1.8 in place of 2.2, `highest` is `<3`, and should be 1.95.

`<0.012` with 0.0078 goes wrong too, but `<2` with 1.3 is right. No distance or match is affected.

### For the owner to decide

These follow the tickets or the notes, but could hurt a user. The worst is first.

1. **An ordinary detection limit can make many true sherds strays.** In examples/valley.csv, write `<2.6`
   for every Cs below 2.6, as a less sensitive instrument would, and give the lamp a Cs of 2.8. Six of Red
   Quarry's 15 sherds become strays, which is every one whose Cs was measured. `--set-aside` then turns the
   lamp from likely (2.09, limit 5.75) to unassigned (6.92, limit 5.87). In simulated workshops with 5%
   noise, and one element below its limit in a quarter to three quarters of the sherds, 23 to 41 true sherds
   in 100 were strays. With `--set-aside`, only 50 to 77 true fragments in 100 matched. README.md says "a few
   true sherds in 100", and names only uneven noise as an exception. Should the check allow for substituted
   readings, or README.md warn of this?
2. **So can elements that rise and fall together in a small workshop.** With 3% noise, one shared cause
   that moves each element by about 15%, and 10 or 30 elements, 10 to 26 true sherds in 100 were strays
   in workshops of four or five. README.md doesn't warn of this either.
3. **One slip in a workshop of three gives false matches, and `--distances` and `--why` don't warn.** Keep
   only HB-01 to HB-03 of Harbour, and type 88.8 for HB-01's Mn. Six of the eight fragments then match
   Harbour, where one did. Only the picture's key and `--strays` say that it wasn't checked. Two clays with
   12 sherds each under one name (River Bend's, and HK-01 to HK-12) give no strays either.
4. **A high limit in one sherd hides a range's real end.** With `<20` for HB-01's Cs, Harbour's Cs runs from
   3.09 to `<20`, and the highest that was measured, 5.08, isn't shown. This is NOTES.md's open question.
5. **`--why` can blame a reading that was never measured.** With `<20` for the jug handle's Cs, it's at odds
   with Harbour's 3.09 to 5.08, all of which is below 20. And a row about another element shows no sign of
   a substituted reading, as with the flask's four rows.
6. **An unlisted word for unknown origin makes a workshop.** With `n.d.` or `unprovenanced` for every fragment
   but F7, those seven get no finding, and the tile is "likely n.d.". An earlier ticket said to guess no further.
7. **`-o` replaces readings that the program can't read,** and exits with 0: UTF-16, tabs, semicolons, a title or
   `sep=,` above the header, or a blank first row in a file whose lines end in CR alone. README.md warns of
   this, but rule 7 in NOTES.md says "never".
8. **The tables put `'` before a name such as `-F5`, `+F5`, `=F5` or `@F5`.** That keeps a spreadsheet from
   running it, but it no longer equals the name in the readings, and no page says so.

## 2027-01-09, second review, of d3ad6ae

This looked where the review above didn't. It found three bugs, and the first gives false matches with no warning.

**What was tried**
- 600 random pictures, half with `--set-aside`, read back from the SVG. The ticks, percentages, arrows, sherds
  and 5,500 fragments were compared with principal components worked out afresh in Python. The colors, rings,
  squares, tooltips, distance strips and count of missing labels were compared with the tables. None differed.
- Pictures in Chromium: crowded, with a mislabeled sherd, and with Cyrillic, Greek and Hebrew names.
- A slipped decimal in each measured reading of the example's matching fragments, each of its sherds under
  each wrong workshop, repeated measurements, coarse rounding, and one element far noisier than the rest.
- 15 pairs of spellings of a workshop, 21 ways to write a reading, 21 command lines, stray quotes, and the line
  numbers in refusals.
- Large counts together, such as 300 workshops with 5,000 fragments (3 s, and a picture of 224 MB), and 1,024
  elements (9 s).

### Bug 1: one widely varying element makes unrelated fragments likely matches

Add a column of Pb to the example, as if some sherds had lead from a glaze. The sherds get 10, 100 and 1000 in
turn, and every fragment gets 100:

    awk -F, 'NR==1 {print $0",Pb"; next} {print $0","($2=="" ? 100 : 10^(1+(NR-2)%3))}' examples/valley.csv

- **Right answer:** the amphora toe, the lid and the tile stay unassigned. They're as far off as ever in the other
  ten elements. The toe has Ti 0.738 and Mn 361, where Harbour has 0.404 to 0.524 and 729 to 1172. SPEC.md leaves a
  fragment that's far from every group unassigned, and rule 3 asks for closeness "on all the elements".
- **What it did:** there are 16 likely matches, where there were 4. The toe's distance from Harbour falls from 11.94
  to 4.74 (limit 5.94), and it's "likely Harbour or River Bend". The lid matches two workshops, and the tile all
  four. No sherd is a stray, nothing warns, and `--set-aside` also gives 16.

With Pb of 20, 100 and 500 there are 10 matches. In simulated workshops with ten elements, one varied by a factor
of about 2.7 and the rest by 4%. Of unrelated pots, about 25% off in each element, a workshop of 5 sherds
accepted 79 in 100, one of 15 accepted 41, and one of 28 accepted none.

METHOD.md calls a small workshop's limit "mostly generous", but its figures are far milder, and no page says that
one element can hide differences in all the others. A cure may need the owner to change METHOD.md.

### Bug 2 (minor): a Turkish name in capitals makes a second workshop

    sample,workshop,Al,Fe,Cs
    a,İznik,8.1,4.4,3.9
    b,İznik,8.4,4.3,4.2
    c,İZNİK,7.9,4.6,3.6
    jug,,8.2,4.4,3.9

- **Right answer:** `--distances` gives `jug,İznik,0.23,4.30,likely,,`, as it does if c has `İznik`. NOTES.md says
  that names are one workshop "if they differ only in case".
- **What it did:** it made two workshops, each with `too few sherds`, and the picture calls the jug unassigned.

`iznik` is split from `İznik` too, as is `SARIKAYA` from `Sarıkaya`, and Greek `ΚΝΩΣΟΣ` from `Κνωσός`, whose accent
is dropped in capitals.

### Bug 3 (cosmetic): a long finding in Cyrillic capitals is cut off at the page's edge

    sed 's/^RQ-08,Red Quarry/ДОНЦЕ ГОРШКА 08,River Bend/
         s/River Bend/ГОНЧАРНАЯ МАСТЕРСКАЯ ШУМШУ НИЖНИЙ ЖИЛОЙ ДВОР/
         s/Red Quarry/МОСКОВСКАЯ ГОНЧАРНАЯ СЛОБОДА ЮЖНЫЙ ГОРН 12/' examples/valley.csv

- **Right answer:** the stray's entry in the list ends `ГОРН 12`. NOTES.md says that findings are "wrapped, and never
  cut short".
- **What it did:** in Chromium, with Liberation Sans, the line runs off the page and ends `ГОРН 1`. With such names,
  the fragments' entries also run into the distance strip.

### For the owner to decide

These follow the tickets or the notes, but could hurt a user. The worst is first.

1. **After a slipped decimal, the list's hint is about the wrong workshop half the time.** Type 42 for the jug
   handle's Fe of 4.2. The list says `Fe 42 (Red Quarry has 5.08 to 6.63), 14.76 remains`, which reads as a different
   clay, though only 1.66 remains for Harbour. The slip itself changes which workshop is nearest. That happened in 39
   of the 78 tenfold slips in F1 to F4, and in two the element was wrong too. In all 78, the row of `--why` with the
   least remaining for its limit had the right workshop and element. Should the list give that one, or README.md
   send the reader to `--why`?
2. **Repeated measurements of a sherd turn true matches away.** List each of the example's sherds three times,
   under different names. Only the jug handle still matches, and 42 of the 171 rows are strays. With `--set-aside`,
   none of the eight fragments matches. In a simulated workshop of 30 sherds and 30 elements, each measured three
   times to 1%, only 10 true fragments in 100 matched. Should README.md say to average repeats into one row?
3. **A mislabeled sherd can put its workshop's name beside another workshop.** Give RQ-08 to River Bend. The name
   "River Bend" is then drawn under Red Quarry's sherds, and its own twelve, across the plot, have no name near them.
   That happened in 57 of the 171 ways to mislabel one of the example's sherds. The name does keep its own color.
