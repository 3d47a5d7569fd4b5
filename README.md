# Pottery Clay Biplot

`clay-biplot` flattens element readings from pottery onto two axes, outlines each known workshop and
places loose fragments among them. It judges each fragment on all the elements, so it can say when
one only appears to belong.

    stet build -o tmp/clay-biplot
    tmp/clay-biplot examples/valley.csv -o valley.svg    # the picture, for any browser
    tmp/clay-biplot examples/valley.csv --distances      # every distance, as CSV

It reads standard input if there's no file, and prints if there's no `-o`. It exits with 1 for
readings that it can't use, 2 for a bad option or a file that it can't read, and 3 if it can't write.

## The readings

A UTF-8 CSV file, with a row for each sample and at least three elements. Each element can have its
own unit. The readings in examples/valley.csv are made up.

    sample,workshop,Al,Fe,Ca,Cs
    HB-01,Harbour,8.1,4.4,10.2,3.9
    HB-02,Harbour,8.4,4.3,9.1,4.2
    HB-03,Harbour,7.9,4.6,11.0,3.6
    lamp,,8.9,6.4,3.3,<2.3

Leave the workshop blank for a fragment. Write `<2.3` for a reading below a detection limit of 2.3,
and 0.65 times the limit is used in its place. A workshop needs three sherds to be outlined and
measured, and about three for each element to be measured well. [METHOD.md](METHOD.md) says how
distances and limits are worked out, for small workshops as well as large ones.

## The picture

- **Dots** are sherds of known origin, and the axes are the first two principal components of their
  centered log ratios. Each **arrow** shows where more of an element moves a sample.
- **Diamonds** are fragments. A likely match has its workshop's color, and an unassigned one is black.
  A fragment matches if its Mahalanobis distance is within the workshop's 95% limit (Hotelling's T²).
- A **red ring** marks a fragment that's inside a workshop's outline but doesn't match it.
- A **hollow** symbol has a substituted reading. Point at any sample to see its name and which one.
- A list under the plot gives each fragment's finding, and shows its distance from every workshop.

## What's proved, and what's tested

Proved, for any survey once it has been read:
- The axes, the outlines and the limits are worked out from the known sherds alone, and no fragment
  changes another's finding.
- A fragment is a likely match for exactly those workshops whose limit its distance is within, so one
  that's beyond every limit stays unassigned. It's a lookalike of exactly those other workshops whose
  outline contains its point.
- A cell is read as substituted just if it begins with `<`, and the list of a sample's substituted
  elements leaves none out.

Only tested:
- The arithmetic behind those rules: the axes, distances, limits and outlines. Workshops of 3 to 29
  sherds, and those in the example, are compared with a separate version of METHOD.md in Python.
- Reading the file, and that the picture and the table show what was found, with the same scale on
  both axes and every ring and hollow symbol in place.
- That reordering the rows or the elements' columns leaves the picture and the table the same, byte
  for byte, even with tied axes, identical samples or a workshop that's spelled in two cases.
- Size: 11,000 samples of 40 elements, which take less than a second.
