# Notes

## Open questions about the spec

None.

## Rules that must always hold

1. My fragments never move the axes, the arrows or the outlines, and never change each other's
   findings. A sample whose origin I've marked as unknown or doubtful is a fragment, and is never part
   of a workshop.
2. A step across the plot is as long as the same step up it.
3. A fragment is a likely match only if it's close to that workshop on all the elements. One that's
   far from every workshop stays unassigned.
4. A fragment that's drawn inside a workshop's outline, and doesn't match it, is always marked.
5. A reading below the detection limit is never passed off as a measured one. Each row of `--distances`
   names every element for which its fragment, or a sherd of its workshop, has a substituted reading.
   So does each row of `--strays`, for its sherd and its workshop's kept sherds.
6. Reordering the rows of my file never changes the picture.
7. Saving a picture or a table never destroys a file of readings that `--out` recognizes. Those are the
   input file, and any regular file whose first row that isn't blank begins with `sample,workshop`.
8. Workshop names are one workshop if they differ only in case (Turkish and Greek included), in
   invisible characters, or in the kind and number of spaces between words.
9. Which sherds are strays depends only on their own workshop's sherds, and never on fragments, other
   workshops or the order of rows.
10. A stray is beyond its kept sherds' 99% limit whichever way readings below a detection limit are
    counted: all as 0.65 times the limit, or all as the limit itself.
11. No sherd is set aside unless I ask, and no stray counts without my being told.
12. With `--set-aside`, the axes, arrows, outlines, distances and findings are exactly those that I get
    without it when the strays' workshop cells are blank.
13. No other element, changed alone, would bring a fragment's distance lower than the odd element that's
    named, ties apart. What remains is never more than the distance, and never makes a fragment a match.
14. One widely varying element can't lift any independent variance above its ceiling.

## Other rules

**The readings**
- Punctuation around a marker of unknown origin is what Unicode calls punctuation, and the minus sign.
  Other symbols may be potters' marks, so `△` and `<NA>` make workshops.
- A Greek letter's accents include its breathings and diaeresis. An iota subscript counts as an iota,
  since that's how it's written in capitals.
- A workshop is spelled as its first sherd by name spells it. With `--set-aside` that's its first kept
  sherd, except in `--strays`.
- Two samples or two elements can't have exactly the same name.
- A blank, zero, negative or `n.d.` reading is refused, with its line, since it gives no limit to
  substitute. Rows that are wholly blank are skipped.
- The picture, `--distances` and `--why` are refused if there are fewer than three known sherds, or they
  vary in only one direction. Sherds that are set aside don't count toward that. `--strays` uses no axes,
  so it still answers.

**Matches**
- A workshop with fewer than about three sherds for each element is still measured, with the shortfall
  made up by assuming that its elements vary independently. Its limit is then approximate.
- No reading is trusted to better than 1%, so even identical sherds have a little spread.
- The verdict is reached before rounding, so a distance and its limit can both print as 5.74 and not
  match.
- A fragment that fits several workshops is labeled with all of them. "Nearest" goes by the distance
  as a multiple of each workshop's limit.

**Strays**
- Strays are looked for once, in the file as given. So `--set-aside` doesn't check again among the
  sherds that are left, and a workshop that it cuts to three isn't called too small to check.
- Sherds whose distances from their workshop's medians differ only by rounding are tied, and go by name.
- A stray's likely workshops go by the usual 95% limit, and include workshops of three sherds.
- The warning that strays still count comes before the output, so it's given even if that's cut short.
  There's none with `--strays`, or if the run is refused.

**The odd element**
- Its reading may lie inside the workshop's range, since distances go by ratios.
- A workshop's range is of the sherds that its distances come from, so it includes strays unless they're
  set aside.
- A reading is given back exactly if it has up to 15 significant digits and is at least 1e-307. Any other
  may be given, and ranked in a range, as the nearest number that the program can hold.

**The picture**
- The plot's range ignores fragments. One that falls outside it is pinned to the edge.
- On each axis, the element that weighs most points right or up. In a tie, the first by name does.
- If two directions vary equally, the axes are one of the many pairs that fit as well. It's the same
  pair for any order of rows or columns, but renaming samples or elements may turn the picture.
- An outline is the convex hull of a workshop's sherds, plus a margin of 3% of the width or height of
  all the sherds, whichever is greater. A likely match may lie outside it.
- The arrows share one stretch, which is chosen to fit the plot, so the ticks don't measure them.
- Long names and findings are wrapped, and never cut short. A label that doesn't fit gives just its
  name, or else is left out and counted under the plot. So may a stray's be, though strays are
  labeled before fragments. The lists have every fragment and stray.
- Colors repeat after eight workshops.

**Tables and saving**
- A `|` in an element's own name is written as it is in the tables, where it looks like two names. So
  is one in a workshop's name, under `likely`.
- An `--out` file that can't be read may hold readings, so it's left alone, and the exit code is 3.
