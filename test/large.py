#!/usr/bin/env python3
"""Runs the built program on a survey the size of a large laboratory's whole archive."""
import math
import os
import random
import subprocess
from xml.etree import ElementTree

ELEMENTS, WORKSHOPS, SHERDS, FRAGMENTS = 40, 50, 200, 20

rng = random.Random(1)
with open("large.csv", "w") as file:
    print("sample,workshop", *(f"E{i}" for i in range(ELEMENTS)), sep=",", file=file)
    for workshop in range(WORKSHOPS):
        clay = [rng.gauss(3, 0.4) for _ in range(ELEMENTS)]
        for i in range(SHERDS + FRAGMENTS):
            amounts = (f"{math.exp(rng.gauss(x, 0.1)):.3f}" for x in clay)
            print(f"W{workshop}-{i}", f"W{workshop}" if i < SHERDS else "", *amounts, sep=",", file=file)

program = os.environ["PROGRAM"]
subprocess.run([program, "large.csv", "-o", "large.svg"], check=True, timeout=60)
assert len(ElementTree.parse("large.svg").find("*[@id='sherds']")) == WORKSHOPS * SHERDS

table = subprocess.check_output([program, "large.csv", "--distances"], text=True, timeout=60)
rows = [line.split(",") for line in table.splitlines()[1:]]
assert len(rows) == WORKSHOPS * FRAGMENTS * WORKSHOPS
matches = [row for row in rows if row[4] == "likely"]
assert all(fragment.startswith(workshop + "-") for fragment, workshop, *_ in matches)
assert 0.92 < len(matches) / (WORKSHOPS * FRAGMENTS) < 0.98

table = subprocess.check_output([program, "large.csv", "--why"], text=True, timeout=60)
why_rows = [line.split(",") for line in table.splitlines()[1:]]
assert [row[:4] for row in why_rows] == [row[:4] for row in rows if row[4] != "likely"]
assert all(float(row[8]) <= float(row[2]) for row in why_rows)

# Every sherd is true, so only a few in 100 may be called strays.
table = subprocess.check_output([program, "large.csv", "--strays"], text=True, timeout=60)
strays = len(table.splitlines()) - 1
assert 0 < strays < 0.05 * WORKSHOPS * SHERDS
assert len(ElementTree.parse("large.svg").find("*[@id='stray-marks']")) == strays

subprocess.run([program, "large.csv", "--set-aside", "-o", "large.svg"], check=True, timeout=60)
assert len(ElementTree.parse("large.svg").find("*[@id='sherds']")) == WORKSHOPS * SHERDS - strays
