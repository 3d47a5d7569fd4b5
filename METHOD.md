# How distances and limits are worked out

Each reading becomes a *log ratio*: its natural logarithm, less the average logarithm of all that
sample's readings. A reading below a detection limit counts as 0.65 times the limit.

Say that there are D elements, so p = D − 1 independent ratios, and that a workshop has n sherds,
which must be at least 3. Only that workshop's sherds are used below.

## The workshop's spread

A covariance needs about three degrees of freedom for each ratio, and n sherds give n − 1. Any that
are missing are made up, as if by sherds whose elements vary as much as the real ones', but
independently of each other.

1. **Own covariance.** S is the sherds' sample covariance of log ratios, with n − 1 as its divisor.
2. **Degrees of freedom.** f is n − 1 or 3p, whichever is greater. The real sherds' share of them is
   w = (n − 1) / f, which is 1 for a workshop of 3D − 2 sherds or more.
3. **Independent variances.** A few sherds may agree on an element by chance, so each variance is
   averaged with t, the mean of S's diagonal, which counts as two sherds. The last factor makes up
   for the variance that taking ratios removes. V is the diagonal matrix of these, or of their
   ceilings where those are lower:

       V[i] = ((n − 1) S[i][i] + 2t) / (n + 1) × D / (D − 1)

4. **Ceilings.** One widely varying element raises t and every S[i][i], but hardly moves a median.
   From each sherd's log ratios, subtract the workshop's means. Then subtract from those D differences
   their own median. U[i] is the sum of the squares of what's left for element i, divided by n − 1, and
   u is the median of U. For an even count, a median averages the middle two.

       ceiling[i] = 1.5 × ((n − 1) U[i] + 2u) / (n + 1) × D / (D − 1)

5. **The blend.** No reading is trusted to better than 1%, which gives the last term:

       C = w S + (1 − w) V + 0.01² I

## A fragment's distance

This is the Mahalanobis distance, under C, of the fragment's log ratios x from the sherds' mean m.
Log ratios add up to zero, so it's taken in p contrasts between them. These are the rows of H, and
any p independent ones give the same answer. The program uses each element's ratio to the last.

    distance² = (H(x − m))ᵀ (H C Hᵀ)⁻¹ H(x − m)

## The limit

This is Hotelling's T² limit for one new pot, where F is the 95% point of the F distribution with p
and f − p + 1 degrees of freedom:

    limit² = F × f p / (f − p + 1) × (1 + 1/n)

Harbour, in examples/valley.csv, has 16 sherds of 10 elements. So f = 27, w = 15/27, F = 2.423 and
the limit is 5.74. A fragment is a likely match if its distance is at most the limit, before either
is rounded for printing.

If w is 1, this is the textbook method apart from the 1% term. If w is less, the blend is this
program's own choice and the 95% is approximate, so another program will give other distances.

The limit is then mostly generous. In noisy simulated clays, workshops of 3 to 12 sherds accepted up
to 3 in 100 pots that had ten times too much of one element. With the example's workshops cut to 3
sherds each, its unrelated tile matched Harbour in 25 of 2,000 draws, and with 5 sherds, in none.
But workshops of 3 sherds accepted only 89 to 91 in 100 of their own pots.

## The odd element

Multiplying one reading by eᵗ moves H(x − m) by t h, where h is that element's column of H. Write C's
contrasts as H C Hᵀ = L Lᵀ, and let z = L⁻¹ H(x − m), whose length is the distance. The change moves z
along the unit vector u in the direction of L⁻¹ h. So the lowest distance that it can give is

    remaining = |z − (z · u) u|

The odd element is the first by name whose `remaining` is within 10⁻⁹ of the lowest. It needn't be the
one that's farthest from its range, since an element can also be odd for not following the others.

## Strays

Each workshop of four or more sherds is checked by itself, once, on the file as given. Two strays can
hide each other, so the check starts from the workshop's middle:

1. Take the median of each log ratio over its n sherds. For an even n, average the middle two.
2. Keep the n/2 + 1 sherds (rounded down) that are nearest those medians, by straight-line distance in
   all D log ratios. Ties go by name. A distance within 10⁻⁹ of the last one kept counts as a tie, since
   rounding could have made the difference.
3. Measure the rest from the kept sherds, as fragments are measured, but with F at its 99% point. Measure
   them again with every reading below a detection limit, in them and in the kept sherds, counted as the
   detection limit itself. Keep all that are within the 99% limit either way, at once. Repeat this step
   until none joins.

Those left are strays, and their distances and limit are those of the last round. Apart from that second
measurement, everything uses 0.65 times the detection limit, including the distances that are shown.

The limit supposes that a workshop's sherds are all equally noisy. In simulated workshops of 15 to 100
sherds and 10 or 30 elements, under 1 true sherd in 100 was then called a stray. When the noise differed
by about 30% from sherd to sherd, it was 3 to 15 in 100.
