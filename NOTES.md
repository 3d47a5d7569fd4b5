# Notes

## Open questions about the spec

- **How far is "far"?** The spec gives no figure. The limit is set so that about 95 in 100 pots from
  a workshop fall within it, so about 1 true member in 20 is left unassigned.
- **What if a workshop has few sherds?** A full covariance needs about three sherds for each
  element, which few collections have. A smaller workshop is still measured, with the shortfall
  made up by assuming that its elements vary independently. Its limit is then approximate, and
  mostly generous: in noisy simulated clays, workshops of 3 to 12 sherds accepted up to 3 in 100
  pots that had ten times too much of one element. With the example's workshops cut to 3 sherds each,
  its unrelated tile matched Harbour in 13 of 200 draws, and with 5 sherds, in none.
- **Does "never influence the axes" cover their range?** It's taken to. A fragment that falls
  outside the plot is pinned to the edge, and the plot doesn't zoom out for it.
- **Should a stray known sherd be flagged, or set aside?** Neither is done, and it matters. Of the
  171 ways to put one of the example's sherds in a wrong workshop, 133 give a fragment a false
  match, with no warning. Each sherd could be checked against the rest of its workshop.
- **Which other words mean an unknown origin?** `none`, `NULL`, `NaN` and a doubtful `Harbour?` each
  make a workshop, and so move the axes. Some such words are real places, so they aren't guessed at.
  The other way is to refuse them.
- **Should a high detection limit count against a match?** It does. The example's jug handle matches
  Harbour with Cs at 4.14, but not with `<20`, which is read as 13. That element could be left out.
- **Should the table say more?** Its `substituted` column has only the fragment's elements, and not
  the workshop's, and joins them with spaces even if a name has one. A distance and its limit can both
  print as 5.74 and not match. Changing any of these would change the table's format.

## Rules that must always hold

1. My fragments never move the axes, the arrows or the outlines, and never change each other's
   findings.
2. A step across the plot is as long as the same step up it.
3. A fragment is a likely match only if it's close to that workshop on all the elements. One that's
   far from every workshop stays unassigned.
4. A fragment that's drawn inside a workshop's outline, and doesn't match it, is always marked.
5. A reading below the detection limit is never passed off as a measured one.
6. Reordering the rows of my file never changes the picture.

## Other rules

- A workshop cell marks a fragment if it's blank, is only punctuation, or is `unknown`, `unassigned`,
  `NA`, `N/A` or `N.A.`, in any case and with any punctuation around it.
- Workshop names are one workshop if they differ only in case, in invisible characters, or in the
  kind and number of spaces between words. Two samples or two elements can't have exactly the same
  name.
- A blank, zero, negative or `n.d.` reading is refused, with its line, since it gives no limit to
  substitute. Rows that are wholly blank are skipped.
- The run is refused if there are fewer than three known sherds, or they vary in only one direction.
- On each axis, the element that weighs most points right or up. In a tie, the first by name does.
- If two directions vary equally, the axes are one of the many pairs that fit as well. It's the same
  pair for any order of rows or columns, but renaming samples or elements may turn the picture.
- An outline is the convex hull of a workshop's sherds, plus a margin of 3% of the width or height of
  all the sherds, whichever is greater. A likely match may lie outside it.
- No reading is trusted to better than 1%, so even identical sherds have a little spread.
- A fragment that fits several workshops is labeled with all of them. "Nearest" goes by the distance
  as a multiple of each workshop's limit.
- The arrows share one stretch, which is chosen to fit the plot, so the ticks don't measure them.
- Long names and findings are wrapped, and never cut short. A label that doesn't fit gives just its
  name, or else is left out and counted under the plot. The list has every fragment. Colors repeat
  after eight workshops.
- `--out` is refused if it names FILE, or any file that holds exactly the readings that came in. If
  another program changes them on the way, as in `grep -v RB in.csv | clay-biplot`, their file isn't
  protected.
