# Pottery Clay Biplot

`clay-biplot` flattens element readings from pottery onto two axes, outlines each known workshop and
places loose fragments among them. It judges each fragment on all the elements, so it can say when
one only appears to belong.

    stet build -o tmp/clay-biplot
    tmp/clay-biplot examples/valley.csv -o valley.svg    # the picture, for any browser
    tmp/clay-biplot examples/valley.csv --distances      # every distance, as CSV
    tmp/clay-biplot examples/valley.csv --why            # the odd element in each mismatch, as CSV
    tmp/clay-biplot examples/valley.csv --strays         # sherds that don't fit, as CSV
    tmp/clay-biplot examples/valley.csv --set-aside      # the picture, with those as fragments

It reads standard input if there's no file, and prints if there's no `-o`. It exits with 1 for
readings that it can't use, 2 for a bad option or a file that it can't read, and 3 if it can't write.

`-o` won't save over readings, and exits with 2 instead. It refuses the input file, and any regular
file whose first row that isn't blank begins with the cells `sample` and `workshop`, whatever follows
them. **Only such files are recognized.** Any other is replaced, even one that has readings under a
title, between semicolons or in a spreadsheet's own format.

## The readings

A UTF-8 CSV file, with a row for each sample and at least three elements. Each element can have its
own unit. The readings in examples/valley.csv are made up.

    sample,workshop,Al,Fe,Ca,Cs
    HB-01,Harbour,8.1,4.4,10.2,3.9
    HB-02,Harbour,8.4,4.3,9.1,4.2
    HB-03,Harbour,7.9,4.6,11.0,3.6
    lamp,,8.9,6.4,3.3,<2.3

A sample is a fragment if its workshop cell:
- is blank, or is only punctuation, such as `-`;
- is one of the markers `unknown`, `unassigned`, `none`, `null`, `nan`, `NA`, `N/A` or `N.A.`, in any
  case and with any punctuation around it, such as `#N/A` or `(none)`;
- or has a question mark (`?` or `？`) anywhere in it. The guess in `Harbour?` plays no part.

Anything else makes a workshop of that name. A real workshop that's named like a marker needs a fuller
name, such as `Nan kilns`.

Names that differ only in case are one workshop. In comparing workshop cells, I, İ, ı and i are one
letter, and accents on Greek letters don't count. So `İZNİK` is `İznik`, `SARIKAYA` is `Sarıkaya` and
`ΚΝΩΣΟΣ` is `Κνωσός`. Other accents do count, so `Saby` isn't `Säby`.

Write `<2.3` for a reading below a detection limit of 2.3, and 0.65 times the limit is used in its
place. **A high detection limit can turn away a true match.** The example's jug handle matches Harbour
with Cs at 4.14, but not with `<20`, which is read as 13.

A workshop needs three sherds to be outlined and measured, and about three for each element to be
measured well. [METHOD.md](METHOD.md) says how distances and limits are worked out, for small
workshops as well as large ones.

One element may vary widely, as lead from a glaze does, without hiding differences in the others. But
**most elements must still be steady within a workshop,** or unrelated fragments may match it.

## The picture

- **Dots** are sherds of known origin, and the axes are the first two principal components of their
  centered log ratios. Each **arrow** shows where more of an element moves a sample.
- **Diamonds** are fragments. A likely match has its workshop's color, and an unassigned one is black.
  A fragment matches if its Mahalanobis distance is within the workshop's 95% limit (Hotelling's T²).
- A **red ring** marks a fragment that's inside a workshop's outline but doesn't match it.
- A **black square** marks a stray sherd, which doesn't fit the rest of its workshop.
- A **hollow** symbol has a substituted reading. Point at any sample to see its name and which one.
- A list under the plot gives each fragment's finding, and shows its distance from every workshop.
  An unassigned fragment's entry also gives its [odd element](#the-odd-element) for the nearest one.
- A line in the key names any workshops that are too small to check for strays.

Entries in Latin, Greek or Cyrillic letters wrap inside their own space in Arial or Liberation Sans.
Other fonts may be wider, and then a long line may run past it.

## The table

`--distances` gives a row for each fragment and workshop. Its last two columns name the elements whose
readings were substituted: `substituted` in the fragment, and `workshop_substituted` in any sherd of
the workshop, even one with too few to measure. Names are sorted, and are joined with `|`.

## The odd element

For a fragment and a workshop, the *odd element* is the one whose reading, if it alone could be changed
to anything, would bring the distance lowest. That lowest distance is what *remains*. If little does,
check that reading for a slipped decimal point. The picture's list says of the example's amphora toe:

    most at odds: Ti 0.738 (Harbour has 0.404 to 0.524), 7.75 remains

**This is only a hint.** Several elements may differ, and temper can dilute them all. Distances go by
ratios, so a diluted fragment's readings may all be below the workshop's ranges, odd or not. What
remains never makes a fragment a match, even if it's within the limit.

`--why` makes a table instead of the picture, and can't be used with `--distances` or `--strays`. It has
a row for each row of `--distances` whose match is `no` or `lookalike`, in the same order and with the
same first four cells.
- `element` is the odd element, and `reading` is the fragment's reading of it. Distances within
  0.000000001 tie, and the first element by name wins.
- `lowest` and `highest` give its range in that workshop's sherds, and `remaining` is what remains.
- Readings are in the file's units, unrounded. One below the detection limit keeps its `<`, and ranks
  in the range as 0.65 times that limit, just below a measured reading that equals that. So `<3`, 1.95
  and 2.2 run from `<3` to 2.2. `--distances` names all the substituted readings behind a row.

## Stray sherds

A mislabeled or mistyped sherd can cause false matches. So each workshop of four or more sherds is
checked, starting from its middle, and a sherd that stays beyond the 99% limit of the ones that are
kept is a *stray*. It has to be beyond that both when readings below a detection limit count as 0.65
times the limit, and when they count as the limit itself. [METHOD.md](METHOD.md#strays) gives the steps.
**The check has limits:**
- It calls a few true sherds in 100 strays. It calls more if some of a large workshop's sherds are much
  noisier than others.
- It may miss a stray of similar clay.
- It needs more than half of a workshop to be right.

**By default, strays still count.** Making the picture, `--distances` or `--why` then writes a warning
to standard error, and exits with 0. The picture marks each stray, and labels it unless the plot is too
crowded. A list under the plot gives its workshop, distance, limit, likely workshops and substituted
elements. A fragment that matches a workshop with strays is told so in the list of fragments.

`--set-aside` makes the picture, `--distances` or `--why` treat every stray as a fragment, just as if its
workshop cell were blank, and gives no warning. The picture says at the top how many were set aside, and
its list and tooltips say from which workshops. It makes no difference to `--strays`.

`--strays` makes a table instead of the picture, and can't be used with `--distances`. It's sorted by
sherd name.
- A row whose status is `stray` has its distance from its workshop's kept sherds, and their 99% limit.
  `likely` names the workshops whose kept sherds it would match as a fragment, nearest first.
- Each sherd of a workshop that's too small to check is kept, and has the status `too few sherds`.
- The last two columns are as in `--distances`, for this sherd and its workshop's kept sherds.

## What's proved, and what's tested

Three gaps apply to all the rules below:
- **The arithmetic is only tested.** That's the log ratios, the axes, the distances, the limits, the
  outlines and whether a point is inside one, and that a workshop is measured from all its sherds.
  Workshops of 3 to 29 sherds, and those in the example, are compared with a separate version of
  METHOD.md in Python.
- **The finished picture and tables are only tested.** The proofs are about their parts, such as a row,
  a symbol or a phrase. They don't show that each part reaches the SVG or CSV text.
- **That the program doesn't crash is only tested,** on odd and damaged files. The proofs cover runs
  that finish.

No rule depends on a check at run time, apart from the refusals of bad input and of an `-o` that holds
readings.

**Reading the file**
- Proved: each cell of a row becomes the reading of the element that heads its column, and is flagged
  as substituted just if it begins with `<`. The check of a row never refuses a good one.
- Proved: a row of unknown origin is a fragment, and is in no workshop. Every other row, unless it's
  set aside, is in just one workshop, with the rows that name the same one.
- Proved: a line whose workshop cell is empty or has a question mark never becomes a sherd. This
  relies on Stet's libraries to split lines into cells and to trim the spaces around them.
- Only tested: that every line is read and split rightly, so that no sample is dropped and no good file
  is refused. So are the value that's substituted, which headers are accepted, and which spellings
  count as one workshop, as a marker or as only punctuation.

**Fragments never move the axes, and the order of rows doesn't matter**
- Proved: files with the same known rows give the same workshops, and the axes, outlines, limits and
  the plot's range are worked out from those alone. The grid, outlines, arrows and sherds are drawn
  the same whatever the fragments are, and no fragment changes another's finding.
- Proved: the same rows in any order give exactly the same workshops and fragments, and the picture and
  the tables are made from those. With `--set-aside`, that's only tested.
- Only tested: that reordering the elements' columns changes nothing either. Both kinds of
  reordering are tried on the pictures and the tables, byte for byte, with tied axes, tied loadings,
  identical samples and a workshop that's spelled in two cases.

**One scale**
- Proved: sherds and fragments are placed on the same axes, and the picture has one rule for turning
  a point into a pixel. By that rule, a step across the plot is as long as the same step up it, to a
  millionth of a pixel. This is for scales of up to 10²⁰ pixels a unit.
- Proved: a fragment is pinned to the edge just if it lies off the plot, and otherwise keeps its place.
- Only tested: that the scale stays in those bounds, that the plot holds every sherd and is no wider
  than it should be, that the grid is square, and the directions of arrows and pinned fragments.

**Findings**
- Proved: a fragment is compared once with each workshop of three or more sherds. The nearest comes
  first, going by the distance as a multiple of each workshop's limit.
- Proved: it's a likely match for exactly those workshops whose limit its distance is within, so one
  that's beyond every limit stays unassigned. It's a lookalike of exactly those other workshops whose
  outline contains its point.
- Proved: none of the independent variances in METHOD.md is above the ceiling that's worked out for it.
- Only tested: the ceilings' arithmetic, and that they stop one widely varying element from hiding
  differences in the others.

**Strays**
- Proved: a workshop's strays are found from its own sherds alone. Neither the file's other rows nor
  the order of its rows can change them.
- Proved: each sherd is either kept or a stray. A workshop of fewer than four keeps them all, and any
  other keeps more than half. A stray is beyond the 99% limit of the finally kept sherds, and has its
  distance from them. Its likely workshops are just those whose kept sherds it would match.
- Proved: a stray is also beyond that limit when it and the kept sherds are measured at their detection
  limits. Putting those limits in place of the readings is part of the arithmetic, and is only tested.
- Proved: nothing is set aside without `--set-aside`. If strays still count, the step that warns of them
  is given their number before the picture, `--distances` or `--why` is printed or saved.
- Proved: with `--set-aside`, the axes, outlines, distances and findings are those of the same rows
  with just the strays' workshop cells emptied.
- Only tested: that the right sherds are kept, so that strays are found at all. The strays are compared
  with the Python version's, and ties are tried separately. The order of likely workshops, the printing
  of the warning and all that the picture says about strays are only tested too.

**The odd element**
- Proved: the program works out what would remain for each element, and names the one that leaves
  least. In a tie, it names the first.
- Proved: what remains is never more than the distance. That's because leaving the reading unchanged
  is counted among the choices, so it says nothing of the arithmetic.
- Proved: a match goes by the distance alone, so what remains can't make one.
- Proved: `--why` has a row for just the comparisons that aren't matches, in their order, however little
  remains. Each has its own distance and limit, and the odd element of its own fragment and workshop.
- Proved: a range's ends are readings of that workshop's sherds, and no sherd's lies outside them. For
  this, a reading below a detection limit counts as exactly 0.65 times the limit, and is the lower in a
  tie. This relies on Stet's library for each reading's decimal digits. In `--why`, it keeps its `<`.
- Proved: a hint for the picture's list is made just for an unassigned fragment with a nearest workshop.
- Only tested: that what remains for an element really is the lowest distance that changing it can give.
  It's compared with a search over the reading, and with the Python version's. That "first" means first
  by name, the digits of a reading, and what the list's hint says are only tested too.

**What's shown**
- Proved: `--distances` has a row for each comparison, nearest first, with its own workshop, distance,
  limit and verdict. The "Nearest is" line in the picture's list has the nearest workshop, with its own
  distance and limit.
- Proved: each row of `--distances` names just the elements that are substituted in its fragment, and
  just those that are substituted in a sherd of its workshop.
- Proved: a workshop's rows for `--strays` are one for each stray, with its own distance and limit, or
  one for each sherd if it wasn't checked. Each names just the elements that are substituted in its
  sherd, and in the kept sherds.
- Proved: the picture's word for a fragment is "unassigned" just if it matches no workshop. A ring is
  made for it just if it's a lookalike. A hollow symbol is chosen for a sample just if it has a
  substituted reading.
- Only tested: **which workshops the picture names after "likely" or "only looks like",** its colors,
  labels and key, that long findings are printed whole, and that a pinned fragment is never inside an
  outline. In the tables, so are the `likely` cell and the order of rows in `--strays`, and that
  substituted elements are named once each, in order.
- Only tested: that lines fit their space. They're measured in Liberation Sans, if it's installed, for
  each Latin, Greek and Cyrillic letter that it has.

**Saving**
- Proved: nothing is saved unless the check for readings at `-o` has just passed, and no file is
  changed in any other way.
- Only tested: that check itself, so which files are recognized as readings.

The command's options, files and exit codes are otherwise only tested. So is its size: 11,000 samples
of 40 elements take less than a second.
