#!/usr/bin/env python3
"""Compares the built program's picture and tables with a separate version of METHOD.md.

The reference uses other algorithms than the program: power iteration for the axes, an orthonormal
basis with Gaussian elimination for the distances, and Simpson's rule for the F distribution.
"""
import csv
import functools
import math
import os
import random
import statistics
import subprocess
from fractions import Fraction
from pathlib import Path
from xml.etree import ElementTree

SVG = "{http://www.w3.org/2000/svg}"
ELEMENTS = ["Al", "Ca", "Cr", "Cs", "Fe", "K", "Mn", "Ni", "Rb", "Ti"]  # A survey has the first few.


def dot(a, b):
    return sum(x * y for x, y in zip(a, b))


def amount_in(cell):
    return 0.65 * float(cell[1:]) if cell[0] == "<" else float(cell)


def rank_of(cell):
    return (Fraction("0.65") * Fraction(cell[1:]), 0) if cell[0] == "<" else (Fraction(cell), 1)


def log_ratios(cells):
    logs = [math.log(amount_in(cell)) for cell in cells]
    return [x - sum(logs) / len(logs) for x in logs]


def mean_and_covariance(points):
    mean = [sum(column) / len(points) for column in zip(*points)]
    offsets = [[x - m for x in column] for column, m in zip(zip(*points), mean)]
    return mean, [[dot(a, b) / (len(points) - 1) for b in offsets] for a in offsets]


def main_direction(matrix, avoiding):
    vector = [1.0 / (i + 1) for i in range(len(matrix))]
    for _ in range(3000):
        vector = [dot(row, vector) for row in matrix]
        vector = [x - dot(vector, avoiding) * a for x, a in zip(vector, avoiding)]
        vector = [x / math.hypot(*vector) for x in vector]
    return [x * math.copysign(1, max(vector, key=abs)) for x in vector]


def in_helmert_basis(point):
    return [(sum(point[:i]) - i * point[i]) / math.sqrt(i * (i + 1)) for i in range(1, len(point))]


def freedom_of(sherds):
    return max(len(sherds) - 1, 3 * (len(sherds[0]) - 1))


def ceilings_of(sherds):
    n, d = len(sherds), len(sherds[0])
    means = [statistics.fmean(column) for column in zip(*sherds)]
    differences = [[x - mean for x, mean in zip(sherd, means)] for sherd in sherds]
    left = [[x - middle for x in row] for row, middle in zip(differences, map(statistics.median, differences))]
    variances = [dot(column, column) / (n - 1) for column in zip(*left)]
    return [1.5 * ((n - 1) * v + 2 * statistics.median(variances)) / (n + 1) * d / (d - 1) for v in variances]


def workshop_covariance(sherds):
    """Blends the sherds' own covariance with that of independent elements, in the Helmert basis."""
    n, d = len(sherds), len(sherds[0])
    _, own = mean_and_covariance([in_helmert_basis(sherd) for sherd in sherds])
    variances = [row[i] for i, row in enumerate(mean_and_covariance(sherds)[1])]
    smoothed = [((n - 1) * v + 2 * sum(variances) / d) / (n + 1) * d / (d - 1) for v in variances]
    smoothed = list(map(min, smoothed, ceilings_of(sherds)))
    basis = list(zip(*(in_helmert_basis([i == j for j in range(d)]) for i in range(d))))
    independent = [[sum(map(math.prod, zip(a, smoothed, b))) for b in basis] for a in basis]
    share = (n - 1) / freedom_of(sherds)
    return [
        [share * own[i][j] + (1 - share) * independent[i][j] + (i == j) * 0.01**2 for j in range(d - 1)]
        for i in range(d - 1)
    ]


def solved(matrix, product):
    rows = [row + [x] for row, x in zip(matrix, product)]
    for i in range(len(rows)):
        pivot = [x / rows[i][i] for x in rows[i]]
        rows = [[x - row[i] * p for x, p in zip(row, pivot)] for row in rows]
        rows[i] = pivot
    return [row[-1] for row in rows]


def offset_from(point, sherds):
    return in_helmert_basis([x - sum(column) / len(sherds) for x, column in zip(point, zip(*sherds))])


def mahalanobis(point, sherds):
    offset = offset_from(point, sherds)
    return math.sqrt(dot(offset, solved(workshop_covariance(sherds), offset)))


def remaining_from(sherds):
    """Returns a function that gives what remains of a point's distance, for each element.

    The squared distance is a parabola in any one reading's logarithm, and this takes its lowest value.
    """
    d, covariance = len(sherds[0]), workshop_covariance(sherds)
    steps = [in_helmert_basis([i == j for j in range(d)]) for i in range(d)]
    curvatures = [dot(step, solved(covariance, step)) for step in steps]

    def remaining(point):
        offset = offset_from(point, sherds)
        slope = solved(covariance, offset)
        return [math.sqrt(abs(dot(offset, slope) - dot(step, slope) ** 2 / c)) for step, c in zip(steps, curvatures)]

    return remaining


@functools.cache
def f_point(share, a, b):
    """The point that this share of F(a, b) is below. Its density in t, where F = b/a tan(t)^2, is smooth."""

    def area(end):
        weights = [1, *[4, 2] * 199, 4, 1]
        angles = [end * i / 400 for i in range(401)]
        return end * dot(weights, [math.sin(t) ** (a - 1) * math.cos(t) ** (b - 1) for t in angles])

    low, high = 0, math.pi / 2
    wanted = share * area(high)
    while high - low > 1e-10:
        middle = (low + high) / 2
        low, high = (middle, high) if area(middle) < wanted else (low, middle)
    return b / a * math.tan(low) ** 2


def limit_of(sherds, share=0.95):
    p, f = len(sherds[0]) - 1, freedom_of(sherds)
    return math.sqrt(f_point(share, p, f - p + 1) * f * p / (f - p + 1) * (1 + 1 / len(sherds)))


def kept_names(cells):
    """Takes the cells of one workshop's sherds, by name."""
    points = {name: log_ratios(row) for name, row in cells.items()}
    at_limits = {name: log_ratios([cell.lstrip("<") for cell in row]) for name, row in cells.items()}
    if len(points) < 4:
        return set(points)
    medians = [statistics.median(column) for column in zip(*points.values())]
    kept = set(sorted(points, key=lambda name: (math.dist(points[name], medians), name))[: len(points) // 2 + 1])
    while True:
        joining = set()
        for ratios in (points, at_limits):
            sherds = [ratios[name] for name in sorted(kept)]
            limit = limit_of(sherds, 0.99)
            joining |= {name for name in points.keys() - kept if mahalanobis(ratios[name], sherds) <= limit}
        if not joining:
            return kept
        kept |= joining


def with_strays_blanked(samples):
    kept = set()
    for workshop in sherds_by_workshop(samples):
        kept |= kept_names({name: cells for name, (origin, cells) in samples.items() if origin == workshop})
    return {name: (origin if name in kept else "", cells) for name, (origin, cells) in samples.items()}


def strays_in(samples):
    return sorted(name for name, sample in with_strays_blanked(samples).items() if sample != samples[name])


def make_samples(rng, elements, workshop_sizes):
    """Maps each sample's name to its workshop and its cells."""
    samples = {}
    for workshop, sherds in zip("ABCDEF", workshop_sizes):
        clay = [rng.gauss(2, 0.3) for _ in range(elements)]
        for i in range(sherds + 20):
            is_known = i < sherds
            amounts = [math.exp(rng.gauss(x, 0.1 if is_known else 0.16)) for x in clay]
            cells = ["<4.5" if amount < 4.5 else f"{amount:.4f}" for amount in amounts]
            samples[f"{workshop}{i}"] = (workshop if is_known else "", cells)
    return samples


def mislabel(rng, samples):
    """Swaps the workshops of a few pairs of sherds, and mistypes a reading in a few others."""
    sherds = [name for name, (origin, _) in samples.items() if origin]
    for _ in range(3):
        a, b, c = rng.sample(sherds, 3)
        samples[a], samples[b] = (samples[b][0], samples[a][1]), (samples[a][0], samples[b][1])
        samples[c][1][rng.randrange(len(samples[c][1]))] = rng.choice(["75", "<0.9"])
    return samples


def glaze(rng, samples):
    """Makes the first element vary a thousandfold."""
    for _, cells in samples.values():
        cells[0] = f"{10 ** rng.uniform(1, 4):.4f}"
    return samples


def read_valley():
    with open(Path(__file__).parent.parent / "examples/valley.csv") as file:
        return {row["sample"]: (row["workshop"], [row[e] for e in ELEMENTS]) for row in csv.DictReader(file)}


def sherds_by_workshop(samples):
    names = sorted({origin for origin, _ in samples.values() if origin})
    return {name: [log_ratios(c) for origin, c in samples.values() if origin == name] for name in names}


def run(samples, *options):
    """Returns the output, having checked that it came with a warning just if strays counted in it."""
    _, cells = next(iter(samples.values()))
    rows = [["sample", "workshop", *ELEMENTS[: len(cells)]]]
    rows += [[name, workshop, *cells] for name, (workshop, cells) in samples.items()]
    text = "\n".join(",".join(row) for row in rows)
    done = subprocess.run([os.environ["PROGRAM"], *options], input=text, encoding="utf-8", capture_output=True, check=True)
    count = 0 if {"--strays", "--set-aside"} & set(options) else len(strays_in(samples))
    strays = f"{count} stray sherd still counts" if count == 1 else f"{count} stray sherds still count"
    assert done.stderr == (f"clay-biplot: {strays}; see --strays and --set-aside\n" if count else ""), done.stderr
    return done.stdout


def substituted_in(rows):
    return "|".join(e for e, column in zip(ELEMENTS, zip(*rows)) if any("<" in cell for cell in column))


def check_distances(samples, rows):
    """The table has a row for each fragment and workshop, nearest first, with the right figures."""
    workshops = sherds_by_workshop(samples)
    expected = []
    for fragment, (origin, cells) in sorted(samples.items()):
        if not origin:
            figures = [(mahalanobis(log_ratios(cells), s), limit_of(s), w) for w, s in workshops.items()]
            expected += [(fragment, *each) for each in sorted(figures, key=lambda f: f[0] / f[1])]
    assert len(rows) == len(expected)
    for row, (fragment, distance, limit, workshop) in zip(rows, expected):
        assert (row["fragment"], row["workshop"]) == (fragment, workshop), (row, workshop)
        assert abs(float(row["distance"]) - distance) < 0.0051, (row, distance)
        assert abs(float(row["limit"]) - limit) < 0.0051, (row, limit)
        assert (row["match"] == "likely") == (distance <= limit), row
        assert row["substituted"] == substituted_in([samples[fragment][1]]), row
        assert row["workshop_substituted"] == substituted_in(c for w, c in samples.values() if w == workshop), row


def check_strays(samples, rows):
    """The table has a row for each stray and each unchecked sherd, by name, with the right figures."""
    blanked = with_strays_blanked(samples)
    kept = sherds_by_workshop(blanked)
    unchecked = {workshop for workshop, sherds in sherds_by_workshop(samples).items() if len(sherds) < 4}
    names = strays_in(samples) + [name for name, (origin, _) in samples.items() if origin in unchecked]
    assert [row["sherd"] for row in rows] == sorted(names)
    for row in rows:
        workshop, cells = samples[row["sherd"]]
        assert row["workshop"] == workshop and row["substituted"] == substituted_in([cells]), row
        assert row["workshop_substituted"] == substituted_in(c for w, c in blanked.values() if w == workshop), row
        if workshop in unchecked:
            assert (row["distance"], row["limit"], row["status"], row["likely"]) == ("", "", "too few sherds", ""), row
            continue
        assert row["status"] == "stray", row
        assert abs(float(row["distance"]) - mahalanobis(log_ratios(cells), kept[workshop])) < 0.0051, row
        assert abs(float(row["limit"]) - limit_of(kept[workshop], 0.99)) < 0.0051, row
        ranked = sorted((mahalanobis(log_ratios(cells), s) / limit_of(s), w) for w, s in kept.items())
        assert row["likely"] == "|".join(w for remoteness, w in ranked if remoteness <= 1), row


def check_why(samples, rows, why_rows):
    """There's a row for each of the distances' mismatches, with the right element and figures."""
    mismatches = [row for row in rows if row["match"] in ("no", "lookalike")]
    assert [list(row.values())[:4] for row in why_rows] == [list(row.values())[:4] for row in mismatches]
    measures = {workshop: remaining_from(sherds) for workshop, sherds in sherds_by_workshop(samples).items()}
    for row in why_rows:
        _, cells = samples[row["fragment"]]
        remaining = measures[row["workshop"]](log_ratios(cells))
        odd = next(i for i, distance in enumerate(remaining) if distance <= min(remaining) + 1e-9)
        assert row["element"] == ELEMENTS[odd], (row, remaining)
        assert abs(float(row["remaining"]) - remaining[odd]) < 0.0051, (row, remaining)
        assert float(row["remaining"]) <= float(row["distance"]), row
        column = sorted((c[odd] for w, c in samples.values() if w == row["workshop"]), key=rank_of)
        written = [c.rstrip("0").rstrip(".") if "." in c else c for c in (cells[odd], column[0], column[-1])]
        assert [row["reading"], row["lowest"], row["highest"]] == written, (row, written)


def corners(polygon):
    return [complex(*map(float, pair.split(","))) for pair in polygon.get("points").split()]


def name_of(symbol):
    return symbol.find(SVG + "title").text.split(":")[0]


def center_of(symbol):
    if (polygon := symbol.find(SVG + "polygon")) is not None:
        return sum(corners(polygon)) / len(corners(polygon))
    circle = symbol.find(SVG + "circle")
    return complex(float(circle.get("cx")), float(circle.get("cy")))


def check_places(samples, layers):
    """One scale and one shift, with no turn or flip, take every sample and arrow to its pixel."""
    mean, covariance = mean_and_covariance([log_ratios(c) for origin, c in samples.values() if origin])
    across = main_direction(covariance, [0] * len(mean))
    up = main_direction(covariance, across)

    places = []
    for symbol in [*layers["sherds"], *layers["fragments"]]:
        if "off the plot" not in symbol.find(SVG + "title").text:
            offset = [x - m for x, m in zip(log_ratios(samples[name_of(symbol)][1]), mean)]
            places.append((complex(dot(offset, across), -dot(offset, up)), center_of(symbol)))
    left, right = (f(places, key=lambda place: place[0].real) for f in (min, max))
    scale = (right[1] - left[1]).real / (right[0] - left[0]).real
    origin = left[1] - scale * left[0]
    assert scale > 0 and all(abs(origin + scale * point - pixel) < 0.3 for point, pixel in places)

    arrows = [corners(head)[0] - origin for head in layers["arrows"].iter(SVG + "polygon")]
    loadings = [complex(x, -y) for x, y in zip(across, up)]
    stretch = max(map(abs, arrows)) / max(map(abs, loadings))
    assert all(abs(arrow - stretch * loading) < 0.5 for arrow, loading in zip(arrows, loadings))


def depth_inside(pixel, border):
    """The distance to the nearest corner-to-corner line, which is negative outside the border."""
    sides = [(a, b - a) for a, b in zip(border, border[1:] + border[:1]) if a != b]
    winding = sum(math.atan2(z.imag, z.real) for z in ((a + s - pixel) / (a - pixel) for a, s in sides))
    distance = min(abs(a + s * min(max(((pixel - a) / s).real, 0), 1) - pixel) for a, s in sides)
    return distance if abs(winding) > math.pi else -distance


def check_rings(samples, layers, rows):
    """A fragment has a ring just if it's drawn inside the outline of a workshop that it doesn't match."""
    matches = {(row["fragment"], row["workshop"]) for row in rows if row["match"] == "likely"}
    workshops = sherds_by_workshop(samples)
    rings = 0
    for symbol in layers["fragments"]:
        depths = [
            depth_inside(center_of(symbol) + 1e-6j, corners(outline))
            for workshop, outline in zip(workshops, layers["outlines"])
            if (name_of(symbol), workshop) not in matches
        ]
        depth = max(depths, default=-math.inf)
        has_ring = symbol.find(SVG + "circle") is not None
        assert has_ring == (depth > 0) or abs(depth) < 0.2, name_of(symbol)  # Pixels are rounded.
        rings += has_ring
    return rings


def check_ledger(layers, rows):
    """The list under the plot has the table's figures, and names each fragment's nearest workshop."""
    figures = {}
    for row in rows:
        figures.setdefault(row["fragment"], []).append("{workshop}, at {distance} (limit {limit})".format(**row))
    titles = [title.text for title in layers["ledger"].iter(SVG + "title")]
    assert titles == [figure for each in figures.values() for figure in reversed(each)]
    lines = [text.text for text in layers["ledger"].iter(SVG + "text")]
    nearest = [line.split(";")[0] for line in lines if line.startswith("Nearest")]
    assert nearest == [f"Nearest is {each[0]}" for each in figures.values()]


def check_hints(layers, rows, why_rows):
    """The list gives each unassigned fragment's first row of --why, and no others."""
    assigned = {row["fragment"] for row in rows if row["match"] == "likely"}
    nearest = {}
    for row in why_rows:
        nearest.setdefault(row["fragment"], row)
    words = "most at odds: {element} {reading} ({workshop} has {lowest} to {highest}), {remaining} remains"
    hints = [text.text for text in layers["ledger"].iter(SVG + "text") if "at odds" in text.text]
    assert hints == [words.format(**row) for fragment, row in nearest.items() if fragment not in assigned]


def layers_of(picture):
    return {group.get("id"): group for group in ElementTree.fromstring(picture)}


def rows_of(table):
    return list(csv.DictReader(table.splitlines()))


def check_study(samples, studied, *options):
    """With these options, the picture, --distances and --why show `studied`. Returns the layers and the ring count."""
    layers = layers_of(run(samples, *options))
    rows = rows_of(run(samples, *options, "--distances"))
    why_rows = rows_of(run(samples, *options, "--why"))
    check_places(studied, layers)
    check_distances(studied, rows)
    check_ledger(layers, rows)
    check_why(studied, rows, why_rows)
    check_hints(layers, rows, why_rows)
    return layers, check_rings(studied, layers, rows)


def check_set_aside(samples):
    """With --set-aside, all is as if the strays' workshop cells were blank."""
    blanked = with_strays_blanked(samples)
    check_study(samples, blanked, "--set-aside")
    assert run(samples, "--set-aside", "--distances") == run(blanked, "--distances")


def check(samples):
    """Returns how many fragments are ringed."""
    layers, rings = check_study(samples, samples)
    check_strays(samples, rows_of(run(samples, "--strays")))
    assert len(layers.get("stray-marks", [])) == len(strays_in(samples))
    return rings


# These are from the tables.
assert abs(f_point(0.95, 5, 20) - 2.7109) < 1e-4 and abs(f_point(0.95, 2, 5) - 5.7861) < 1e-4
assert abs(f_point(0.99, 3, 7) - 8.4513) < 1e-4
assert check(read_valley()) == 2

# These have enough sherds that each workshop's own covariance is used as it is.
rings = sum(check(make_samples(random.Random(seed), 6, [25, 25, 25])) for seed in range(10))
assert rings > 20, "too few lookalikes were tried"

# These run from the smallest workshop that's measured to just past the last that's topped up.
rings = sum(
    check(make_samples(random.Random(seed), d, [3, 4, d + 2, 3 * d - 3, 3 * d - 2, 3 * d - 1]))
    for seed, d in enumerate([3, 4, 6, 10])
)
assert rings > 20, "too few lookalikes were tried"

# In these, one element varies so widely that the others' variances are held to their ceilings.
for d in [3, 4, 7, 10]:
    rng = random.Random(d)
    check(glaze(rng, make_samples(rng, d, [3, 4, d + 2, 3 * d - 3])))

# In these, some sherds are in the wrong workshop or have a mistyped reading.
strays = 0
for seed, d in enumerate([3, 4, 6, 10] * 2):
    rng = random.Random(seed)
    samples = mislabel(rng, make_samples(rng, d, [3, 4, 5, 8, 3 * d - 1, 30]))
    check(samples)
    check_set_aside(samples)
    strays += len(strays_in(samples))
assert strays > 40, "too few strays were tried"
