#!/usr/bin/env python3
"""Runs the built program with --bridge, on a form that grows through the noise and on a long gap."""
import csv
import json
import math
import os
import pathlib
import random
import subprocess
import sys

DEMO = pathlib.Path(__file__).resolve().parent.parent / "demo"
sys.dont_write_bytecode = True
sys.path.insert(0, str(DEMO))
from simulate import butter, write_tiff

WIDTH, HEIGHT, IMAGES = 256, 4, 300

# Each of this strip's columns has a bin to itself.
pathlib.Path("setup.json").write_text(json.dumps({
    "geometry": {"wavelength_angstrom": 0.1, "distance_mm": 1570.4, "pixel_size_mm": 0.1,
                 "beam_x_pixels": -250, "beam_y_pixels": 2},
    "profile": {"q_min": 1, "q_max": 2.024, "bins": WIDTH},
    "search": {"ring_width": 0.02},
}))

random.seed(1)
for image in range(IMAGES):
    means = [400 + butter(1.002 + 0.004 * column, {"V": 0.6 * image / IMAGES})
             for column in range(WIDTH)]
    write_tiff(f"{image}.tif", WIDTH, HEIGHT,
               [round(random.gauss(mean, math.sqrt(mean))) for mean in means * HEIGHT])


def timeline(images, *options):
    """Returns the changes, and all the other rows."""
    pathlib.Path("series.csv").write_text("image,time_s,exposure_s\n" + "".join(
        f"{image}.tif,{time},1\n" for time, image in enumerate(images)))
    output = subprocess.check_output(
        [os.environ["PROGRAM"], "timeline", ".", "--csv", "--setup", "setup.json",
         "--rings", DEMO / "rings.csv", *options], text=True)
    changes, others = [], []
    for row in csv.DictReader(output.splitlines()):
        if row["status"] in ("appeared", "disappeared"):
            changes.append((int(row["time_s"]), row["status"], row["forms"]))
        else:
            others.append(row)
    return changes, others


# V only ever grows. It flickers, and a bridge leaves just its onset. Without a fit, one image reads as
# V/VI. VI is never named again, so its changes stay.
for options, of_vi in ([], [(219, "appeared", "VI"), (220, "disappeared", "VI")]), (["--fit"], []):
    changes, others = timeline(range(IMAGES), *options)
    assert sum(change[1:] == ("disappeared", "V") for change in changes) >= 3, changes
    assert timeline(range(IMAGES), "--bridge", "50", *options) == (changes[:1] + of_vi, others)

# If a gap were searched again from each of its images, this would take far too long.
GAP = 100_000
long_gaps = ([IMAGES - 1] + [0] * GAP) * 2
changes, _ = timeline(long_gaps, "--bridge", str(GAP))
assert changes == [(0, "appeared", "V"), (GAP + 2, "disappeared", "V")], changes
