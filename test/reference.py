#!/usr/bin/env python3
"""Compares the built program's picture and distances with the textbook methods.

The reference uses other algorithms than the program: power iteration for the axes, and an
orthonormal basis with Gaussian elimination for the distances.
"""
import csv
import math
import os
import random
import subprocess
from xml.etree import ElementTree

SVG = "{http://www.w3.org/2000/svg}"
ELEMENTS = ["Al", "Ca", "Cr", "Cs", "Fe", "Ni"]
SHERDS = 25  # Enough that each workshop's own covariance is used as it is.
F_5_20 = 2.7109  # The 95% point of F(5, 20), from the tables.


def dot(a, b):
    return sum(x * y for x, y in zip(a, b))


def log_ratios(cells):
    logs = [math.log(0.65 * float(c[1:]) if c[0] == "<" else float(c)) for c in cells]
    return [x - sum(logs) / len(logs) for x in logs]


def mean_and_covariance(points):
    mean = [sum(column) / len(points) for column in zip(*points)]
    offsets = [[x - m for x in column] for column, m in zip(zip(*points), mean)]
    return mean, [[dot(a, b) / (len(points) - 1) for b in offsets] for a in offsets]


def main_direction(matrix, avoiding):
    vector = [1.0 / (i + 1) for i in range(len(matrix))]
    for _ in range(3000):
        vector = [dot(row, vector) for row in matrix]
        vector = [x - dot(vector, avoiding) * a for x, a in zip(vector, avoiding)]
        vector = [x / math.hypot(*vector) for x in vector]
    return [x * math.copysign(1, max(vector, key=abs)) for x in vector]


def in_helmert_basis(point):
    return [(sum(point[:i]) - i * point[i]) / math.sqrt(i * (i + 1)) for i in range(1, len(point))]


def mahalanobis(point, sherds):
    mean, covariance = mean_and_covariance([in_helmert_basis(sherd) for sherd in sherds])
    offset = [x - m for x, m in zip(in_helmert_basis(point), mean)]
    rows = [row + [x] for row, x in zip(covariance, offset)]
    for i, row in enumerate(rows):
        row[i] += 0.01**2
    for i in range(len(rows)):
        pivot = [x / rows[i][i] for x in rows[i]]
        rows = [[x - row[i] * p for x, p in zip(row, pivot)] for row in rows]
        rows[i] = pivot
    return math.sqrt(dot(offset, [row[-1] for row in rows]))


def make_samples(rng):
    samples = {}
    for workshop in "ABC":
        clay = [rng.gauss(2, 0.3) for _ in ELEMENTS]
        for i in range(SHERDS + 20):
            is_known = i < SHERDS
            amounts = [math.exp(rng.gauss(x, 0.1 if is_known else 0.16)) for x in clay]
            cells = ["<4.5" if amount < 4.5 else f"{amount:.4f}" for amount in amounts]
            samples[f"{workshop}{i}"] = (workshop if is_known else "", cells)
    return samples


def run(samples, *options):
    rows = [["sample", "workshop", *ELEMENTS]]
    rows += [[name, workshop, *cells] for name, (workshop, cells) in samples.items()]
    text = "\n".join(",".join(row) for row in rows)
    return subprocess.check_output([os.environ["PROGRAM"], *options], input=text, encoding="utf-8")


def check_distances(samples):
    """Returns the (fragment, workshop) pairs that match."""
    limit = math.sqrt(F_5_20 * 5 * 24 / 20 * (1 + 1 / SHERDS))
    rows = list(csv.DictReader(run(samples, "--distances").splitlines()))
    assert len(rows) == 60 * 3
    for row in rows:
        sherds = [log_ratios(cells) for origin, cells in samples.values() if origin == row["workshop"]]
        distance = mahalanobis(log_ratios(samples[row["fragment"]][1]), sherds)
        assert abs(float(row["distance"]) - distance) < 0.0051, (row, distance)
        assert abs(float(row["limit"]) - limit) < 0.0051, (row, limit)
        assert (row["match"] == "likely") == (distance <= limit), row
    return {(row["fragment"], row["workshop"]) for row in rows if row["match"] == "likely"}


def corners(polygon):
    return [complex(*map(float, pair.split(","))) for pair in polygon.get("points").split()]


def name_of(symbol):
    return symbol.find(SVG + "title").text.split(":")[0]


def center_of(symbol):
    if (polygon := symbol.find(SVG + "polygon")) is not None:
        return sum(corners(polygon)) / len(corners(polygon))
    circle = symbol.find(SVG + "circle")
    return complex(float(circle.get("cx")), float(circle.get("cy")))


def check_places(samples, layers):
    """One scale and one shift, with no turn or flip, take every sample and arrow to its pixel."""
    mean, covariance = mean_and_covariance([log_ratios(c) for origin, c in samples.values() if origin])
    across = main_direction(covariance, [0] * len(ELEMENTS))
    up = main_direction(covariance, across)

    places = []
    for symbol in [*layers["sherds"], *layers["fragments"]]:
        if "off the plot" not in symbol.find(SVG + "title").text:
            offset = [x - m for x, m in zip(log_ratios(samples[name_of(symbol)][1]), mean)]
            places.append((complex(dot(offset, across), -dot(offset, up)), center_of(symbol)))
    left, right = (f(places, key=lambda place: place[0].real) for f in (min, max))
    scale = (right[1] - left[1]).real / (right[0] - left[0]).real
    origin = left[1] - scale * left[0]
    assert scale > 0 and all(abs(origin + scale * point - pixel) < 0.3 for point, pixel in places)

    arrows = [corners(head)[0] - origin for head in layers["arrows"].iter(SVG + "polygon")]
    loadings = [complex(x, -y) for x, y in zip(across, up)]
    stretch = max(map(abs, arrows)) / max(map(abs, loadings))
    assert all(abs(arrow - stretch * loading) < 0.5 for arrow, loading in zip(arrows, loadings))


def depth_inside(pixel, border):
    """The distance to the nearest corner-to-corner line, which is negative outside the border."""
    sides = [(a, b - a) for a, b in zip(border, border[1:] + border[:1]) if a != b]
    winding = sum(math.atan2(z.imag, z.real) for z in ((a + s - pixel) / (a - pixel) for a, s in sides))
    distance = min(abs(a + s * min(max(((pixel - a) / s).real, 0), 1) - pixel) for a, s in sides)
    return distance if abs(winding) > math.pi else -distance


def check_rings(layers, matches):
    """A fragment has a ring just if it's drawn inside the outline of a workshop that it doesn't match."""
    rings = 0
    for symbol in layers["fragments"]:
        depths = [
            depth_inside(center_of(symbol) + 1e-6j, corners(outline))
            for workshop, outline in zip("ABC", layers["outlines"])
            if (name_of(symbol), workshop) not in matches
        ]
        depth = max(depths, default=-math.inf)
        has_ring = symbol.find(SVG + "circle") is not None
        assert has_ring == (depth > 0) or abs(depth) < 0.2, name_of(symbol)  # Pixels are rounded.
        rings += has_ring
    return rings


rings = 0
for seed in range(10):
    samples = make_samples(random.Random(seed))
    layers = {group.get("id"): group for group in ElementTree.fromstring(run(samples))}
    check_places(samples, layers)
    rings += check_rings(layers, check_distances(samples))
assert rings > 20, "too few lookalikes were tried"
