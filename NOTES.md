# Notes

## Open questions about the spec

None.

## Rules that must always hold

1. My fragments never move the axes, the arrows or the outlines, and never change each other's
   findings.
2. A step across the plot is as long as the same step up it.
3. A fragment is a likely match only if it's close to that workshop on all the elements. One that's
   far from every workshop stays unassigned.
4. A fragment that's drawn inside a workshop's outline, and doesn't match it, is always marked.
5. A reading below the detection limit is never passed off as a measured one.
6. Reordering the rows of my file never changes the picture.
7. Saving a picture or a table never destroys a file of readings.
8. A sample whose origin I've marked as unknown or doubtful never moves the axes, and is never part of
   a workshop.
9. Each row of the table names every element for which its fragment, or a sherd of its workshop, has a
   substituted reading.

## Other rules

- Punctuation around a marker of unknown origin is what Unicode calls punctuation, and the minus sign.
  Other symbols may be potters' marks, so `△` and `<NA>` make workshops.
- Workshop names are one workshop if they differ only in case, in invisible characters, or in the
  kind and number of spaces between words. Two samples or two elements can't have exactly the same
  name.
- A blank, zero, negative or `n.d.` reading is refused, with its line, since it gives no limit to
  substitute. Rows that are wholly blank are skipped.
- A reading below a high detection limit is substituted like any other, and counts in the distance.
- Known sherds are trusted as they're labeled. A stray one is neither flagged nor set aside.
- A workshop's limit takes in about 95 in 100 of its pots, so about 1 true member in 20 is left
  unassigned.
- A workshop with fewer than about three sherds for each element is still measured, with the shortfall
  made up by assuming that its elements vary independently. Its limit is then approximate.
- The verdict is reached before rounding, so a distance and its limit can both print as 5.74 and not
  match.
- The plot's range ignores fragments. One that falls outside it is pinned to the edge.
- The run is refused if there are fewer than three known sherds, or they vary in only one direction.
- On each axis, the element that weighs most points right or up. In a tie, the first by name does.
- If two directions vary equally, the axes are one of the many pairs that fit as well. It's the same
  pair for any order of rows or columns, but renaming samples or elements may turn the picture.
- An outline is the convex hull of a workshop's sherds, plus a margin of 3% of the width or height of
  all the sherds, whichever is greater. A likely match may lie outside it.
- No reading is trusted to better than 1%, so even identical sherds have a little spread.
- A fragment that fits several workshops is labeled with all of them. "Nearest" goes by the distance
  as a multiple of each workshop's limit.
- The arrows share one stretch, which is chosen to fit the plot, so the ticks don't measure them.
- Long names and findings are wrapped, and never cut short. A label that doesn't fit gives just its
  name, or else is left out and counted under the plot. The list has every fragment. Colors repeat
  after eight workshops.
- A `|` in an element's own name is written as it is in the table, where it looks like two names.
- An `--out` file that can't be read may hold readings, so it's left alone, and the exit code is 3.
