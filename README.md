# Pottery Clay Biplot

`clay-biplot` helps a conservator to tell which workshop a loose fragment of pottery came from. You give
it element readings from *sherds*, whose workshops are known, and from *fragments*, whose workshops
aren't. It flattens the readings onto two axes, outlines each workshop and places the fragments among
them. It judges each fragment on all the elements, so it can say when one only appears to belong.

## An example

The made-up readings in examples/valley.csv are of four workshops and eight fragments. From the
project's top folder, these commands build the program, draw the picture and print the distances:

    stet build -o tmp/clay-biplot
    tmp/clay-biplot examples/valley.csv -o tmp/valley.svg
    tmp/clay-biplot examples/valley.csv --distances

You can open tmp/valley.svg in any browser. The table has a row for each fragment and workshop, and
these are four of them:

    fragment,workshop,distance,limit,match,substituted,workshop_substituted
    F1 jug handle,Harbour,2.64,5.74,likely,,
    F1 jug handle,River Bend,11.97,5.79,no,,
    F3 lamp,Red Quarry,3.20,5.75,likely,Cs,Cs
    F5 amphora toe,Harbour,11.96,5.74,lookalike,,

- The jug handle is a likely match for Harbour, because its distance of 2.64 is within Harbour's limit
  of 5.74. It's too far from River Bend.
- The lamp matches Red Quarry. Its Cs was below the detection limit, and so was the Cs of some of that
  workshop's sherds, so the match rests partly on substituted values.
- The amphora toe is drawn inside Harbour's outline, but on all the elements it's twice as far away as
  the limit allows. It only looks like Harbour, so it stays unassigned, and the picture rings it in red.

## The readings

The program reads a UTF-8 CSV file, with a row for each sample and at least three elements. Each element
can have its own unit.

    sample,workshop,Al,Fe,Ca,Cs
    HB-01,Harbour,8.1,4.4,10.2,3.9
    HB-02,Harbour,8.4,4.3,9.1,4.2
    HB-03,Harbour,7.9,4.6,11.0,3.6
    lamp,,8.9,6.4,3.3,<2.3

Write `<2.3` for a reading below a detection limit of 2.3, and 0.65 times the limit is used in its
place. A workshop needs three sherds to be outlined and measured, and about three for each element to be
measured well.

A sample is a fragment if its workshop cell:
- is blank, or is only punctuation, such as `-`;
- is one of the markers `unknown`, `unassigned`, `none`, `null`, `nan`, `NA`, `N/A` or `N.A.`, in any
  case and with any punctuation around it, such as `#N/A` or `(none)`;
- or has a question mark (`?` or `？`) anywhere in it. The guess in `Harbour?` plays no part.

Anything else makes a workshop of that name. A real workshop that's named like a marker needs a fuller
name, such as `Nan kilns`.

Names that differ only in case are one workshop. In comparing workshop cells, I, İ, ı and i are one
letter, and accents on Greek letters don't count. So `İZNİK` is `İznik`, `SARIKAYA` is `Sarıkaya` and
`ΚΝΩΣΟΣ` is `Κνωσός`. Other accents do count, so `Saby` isn't `Säby`.

## The picture

- **Dots** are sherds, and the axes are the first two principal components of their centered log ratios.
  Each **arrow** shows where more of an element moves a sample.
- **Diamonds** are fragments. A likely match has its workshop's color, and an unassigned one is black.
  A fragment matches if its Mahalanobis distance is within the workshop's 95% limit (Hotelling's T²).
  [METHOD.md](METHOD.md) says how those are worked out.
- A **red ring** marks a fragment that's inside a workshop's outline but doesn't match it.
- A **black square** marks a [stray sherd](#stray-sherds), which doesn't fit the rest of its workshop.
  A line in the key names any workshops that are too small to check for strays.
- A **hollow** symbol has a substituted reading. Point at any sample to see its name and which one.
- A list under the plot gives each fragment's finding, and shows its distance from every workshop.
  An unassigned fragment's entry also hints at its [odd element](#the-odd-element) for the nearest one.

## The tables

Each of these options makes a CSV table instead of the picture, and only one can be used at a time.

| Option | What its table gives |
|-|-|
| `--distances` | It gives each fragment's distance from every workshop, nearest first. |
| `--why` | It gives the odd element wherever a fragment doesn't match a workshop. |
| `--strays` | It gives the sherds that don't fit their workshops, or that couldn't be checked. |

The last two columns of `--distances` name the elements whose readings were substituted: `substituted`
in the fragment, and `workshop_substituted` in any sherd of the workshop, even one with too few to
measure. The names are sorted, and are joined with `|`.

### The odd element

For a fragment and a workshop, the *odd element* is the one whose reading, if it alone could be changed
to anything, would bring the distance lowest. That lowest distance is what *remains*. If little does,
check that reading for a slipped decimal point. The picture's list says of the example's amphora toe:

    most at odds: Ti 0.738 (Harbour has 0.404 to 0.524), 7.75 remains

**This is only a hint.** Several elements may differ, and temper can dilute them all. Distances go by
ratios, so a diluted fragment's readings may all be below the workshop's ranges, odd or not. What
remains never makes a fragment a match, even if it's within the limit.

`--why` has a row for each row of `--distances` whose match is `no` or `lookalike`, in the same order
and with the same first four cells.
- `element` is the odd element, and `reading` is the fragment's reading of it. Distances within
  0.000000001 of the lowest tie, and the first element by name wins.
- `lowest` and `highest` give its range in that workshop's sherds, and `remaining` is what remains.
- Readings are in the file's units, unrounded. One below the detection limit keeps its `<`, and ranks
  in the range as 0.65 times that limit, just below a measured reading that equals that. So `<3`, 1.95
  and 2.2 run from `<3` to 2.2. `--distances` names all the substituted readings behind a row.

### Stray sherds

A mislabeled or mistyped sherd can cause false matches. So each workshop of four or more sherds is
checked, starting from its middle, and a sherd that stays beyond the 99% limit of the ones that are
kept is a *stray*. It has to be beyond that both when readings below a detection limit count as 0.65
times the limit, and when they count as the limit itself. [METHOD.md](METHOD.md#strays) gives the steps.

**By default, strays still count.** Making the picture, `--distances` or `--why` then writes a warning
to standard error, and exits with 0. The picture marks each stray, and labels it unless the plot is too
crowded. A list under the plot gives its workshop, distance, limit, likely workshops and substituted
elements. A fragment that matches a workshop with strays is told so in the list of fragments.

`--set-aside` makes the picture, `--distances` or `--why` treat every stray as a fragment, just as if its
workshop cell were blank, and gives no warning. The picture says at the top how many were set aside, and
its list and tooltips say from which workshops. It makes no difference to `--strays`.

The table from `--strays` is sorted by sherd name.
- A row whose status is `stray` has its distance from its workshop's kept sherds, and their 99% limit.
  `likely` names the workshops whose kept sherds it would match as a fragment, nearest first.
- Each sherd of a workshop that's too small to check is kept, and has the status `too few sherds`.
- The last two columns are as in `--distances`, for this sherd and its workshop's kept sherds.

## Saving, and exit codes

The program reads standard input if there's no file, and prints if there's no `-o` (or `--out`). It
exits with 1 for readings that it can't use, 2 for a bad option or a file that it can't read, and 3 if
it can't write.

`-o` won't save over readings, and exits with 2 instead. It refuses the input file, and any regular
file whose first row that isn't blank begins with the cells `sample` and `workshop`, whatever follows
them. **Only such files are recognized.** Any other is replaced, even one that has readings under a
title, between semicolons or in a spreadsheet's own format.

## Limits to know about

**A true match can be missed.**
- A workshop's limit takes in about 95 in 100 of its own pots, so about 1 in 20 is left unassigned. For
  a workshop of three sherds, it's about 1 in 10.
- Average repeated measurements of a sherd into one row. Listing each of the example's sherds three
  times loses three of its four matches.
- A high detection limit can turn a match away. The example's jug handle matches Harbour with Cs at
  4.14, but not with `<20`, which is read as 13.

**A match can be false.**
- A mislabeled sherd in a workshop of three can give false matches, and `--distances` and `--why` don't
  say that the workshop wasn't checked for strays. Only the picture's key and `--strays` do.
- One element may vary widely, as lead from a glaze does, without hiding differences in the others. But
  most elements must still be steady within a workshop, or unrelated fragments may match it.

**The check for strays can be wrong.**
- It calls a few true sherds in 100 strays. It calls more if some of a large workshop's sherds are much
  noisier than others.
- Elements that rise and fall together make true sherds strays in workshops of four or five. In a
  simulation, that happened to 9 to 26 in 100.
- It may miss a stray of similar clay, and it needs more than half of a workshop to be right.

**The output can mislead.**
- After a slipped decimal point, the list's hint may be about the wrong workshop, so read `--why`. If the
  jug handle's Fe of 4.2 is typed as 42, the hint says that 14.77 remains for Red Quarry, but `--why`
  shows that only 1.66 remains for Harbour.
- The tables put `'` before a name that begins with `-`, `+`, `=` or `@`, so that a spreadsheet won't run
  it as a formula. It then differs from the name in your readings.
- The picture's entries in Latin, Greek or Cyrillic letters wrap inside their own space in Arial or
  Liberation Sans. Other fonts may be wider, and then a long line may run past it.

## What's proved, and what's only tested

Stet's prover shows that these rules hold for any readings, in every run that finishes.

- **Reading.** Each cell of a row becomes the reading of the element that heads its column, and counts
  as substituted just if it begins with `<`. A row of unknown origin is a fragment, and is in no workshop.
- **Fragments never move the axes.** The axes, outlines and limits come from the known sherds alone, and
  no fragment changes another's finding.
- **The order of rows doesn't matter.** The same rows in any order give the same workshops and fragments,
  from which everything else is made. With `--set-aside`, that's only tested.
- **Both axes have one scale,** to a millionth of a pixel, for scales of up to 10²⁰ pixels a unit.
- **Matches.** A fragment matches just the workshops whose limit its distance is within. A ring is made
  for it just if its point is inside the outline of one that it doesn't match.
- **Substituted readings.** Each row of `--distances` and `--strays` names just the elements that are
  substituted in its sample and in its workshop's sherds, which for `--strays` are the kept ones.
- **Strays.** A workshop's strays are found from its own sherds alone, and each is beyond the kept
  sherds' 99% limit. If they still count, the step that warns of them is given their number before the
  picture, `--distances` or `--why` is printed or saved.
- **Setting aside.** Nothing is set aside unless you ask. If you do, the axes, outlines, distances and
  findings are those of the same rows with the strays' workshop cells emptied.
- **The odd element** leaves the least of the remainders that are worked out, ties apart. What remains is
  never more than the distance, and never makes a match.
- **Saving.** Nothing is saved unless the check for readings at `-o` has just passed.

The proofs stop short of the following, which are only tested.

- **The arithmetic** of the log ratios, axes, distances, limits, outlines and remainders is compared with
  a separate version of METHOD.md in Python. So are whether a point is inside an outline, and which
  sherds are kept, which decides whether strays are found at all.
- **The finished picture and tables** are only tested, since the proofs are about their parts, such as a
  row or a symbol. That includes the colors, labels and key, which workshops the picture names, all that
  it says about strays, and the printing of the warning.
- **Understanding a file** is only tested: that every line is split rightly, which spellings count as one
  workshop or as unknown, that the order of columns doesn't matter, and which files `-o` recognizes.
- **That the program doesn't crash** is tested on odd and damaged files. Its options, exit codes and speed
  are only tested too. It takes less than a second for 11,000 samples of 40 elements.

`stet prove --list-claims` prints every claim in full, and `stet test --scripts` runs the tests.
[NOTES.md](NOTES.md) has the rules that must always hold, and the finer ones that this page leaves out.
