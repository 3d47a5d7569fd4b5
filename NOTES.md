# Notes

## Open questions about the spec

- **How far is "far"?** The spec gives no figure. The limit is set so that about 95 in 100 pots from
  a workshop fall within it, so about 1 true member in 20 is left unassigned.
- **What if a workshop has few sherds?** A full covariance needs about three sherds for each
  element, which few collections have. A smaller workshop is still measured, with the shortfall
  made up by assuming that its elements vary independently. Its limit is then approximate, and
  mostly generous: in noisy simulated clays, workshops of 3 to 12 sherds accepted up to 3 in 100
  pots that had ten times too much of one element.
- **Does "never influence the axes" cover their range?** It's taken to. A fragment that falls
  outside the plot is pinned to the edge, and the plot doesn't zoom out for it.

## Rules that must always hold

1. My fragments never move the axes, the arrows or the outlines, and never change each other's
   findings.
2. A step across the plot is as long as the same step up it.
3. A fragment is a likely match only if it's close to that workshop on all the elements. One that's
   far from every workshop stays unassigned.
4. A fragment that's drawn inside a workshop's outline, and doesn't match it, is always marked.
5. A reading below the detection limit is never passed off as a measured one.
6. Reordering the rows of my file never changes the picture.
