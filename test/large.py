#!/usr/bin/env python3
"""Runs the built program's vector code on images as large as an Eiger 16M's."""
import array
import csv
import json
import math
import os
import pathlib
import subprocess
import sys

DEMO = pathlib.Path(__file__).resolve().parent.parent / "demo"
sys.dont_write_bytecode = True
sys.path.insert(0, str(DEMO))
from simulate import write_tiff

WIDTH, HEIGHT, BINS, Q_MAX = 4149, 4361, 65_535, 4
PIXELS = WIDTH * HEIGHT
TILT = math.radians(20)


def run(*arguments):
    command = [os.environ["PROGRAM"], *arguments, "--setup", "setup.json"]
    return list(csv.DictReader(subprocess.check_output(command, text=True).splitlines()))


pathlib.Path("setup.json").write_text(json.dumps({
    "geometry": {"wavelength_angstrom": 1, "distance_mm": 500, "pixel_size_mm": 0.075,
                 "beam_x_pixels": 2000, "beam_y_pixels": 2200, "tilt_degrees": 20},
    "profile": {"q_min": 0, "q_max": Q_MAX, "bins": BINS},
    "search": {"ring_width": 0.02},
}))

# The whole detector is in range, so each pixel is in a bin unless it's flagged.
counts = (array.array("i", [-1, *range(1000, 1100)]) * (PIXELS // 100))[:PIXELS]
write_tiff("flat.tif", WIDTH, HEIGHT, counts)
profile = run("profile", "flat.tif", "--exposure", "3")
assert sum(int(row["pixels"]) for row in profile) == PIXELS - counts.count(-1)

# With all but a few pixels masked, a plain version can check each of them.
mask = array.array("i", [1]) * PIXELS
expected = [[] for _ in range(BINS)]
for pixel in [*range(0, PIXELS, 997), PIXELS - 1]:
    mask[pixel] = 0
    x, y = (pixel % WIDTH + 0.5 - 2000) * 0.075, (pixel // WIDTH + 0.5 - 2200) * 0.075
    radius, depth = math.hypot(x * math.cos(TILT), y), 500 + x * math.sin(TILT)
    q = 4 * math.pi * math.sin(math.atan2(radius, depth) / 2)
    weight = (math.hypot(radius, depth) / 500) ** 3 / math.cos(TILT)
    if counts[pixel] >= 0:
        expected[int(q / Q_MAX * BINS)].append((counts[pixel] / 3 - counts[pixel] / 70) * weight)

write_tiff("mask.tif", WIDTH, HEIGHT, mask)
profile = run("profile", "flat.tif", "--exposure", "3", "--mask", "mask.tif",
              "--background", "flat.tif", "--background-exposure", "70")
assert [int(row["pixels"]) for row in profile] == [len(values) for values in expected]
for row, values in zip(profile, expected):
    if values:
        assert math.isclose(float(row["intensity"]), sum(values) / len(values), rel_tol=1e-6), row

# The images are worked on at the same time, and come out in order.
pathlib.Path("series.csv").write_text(
    "image,time_s,exposure_s\n" + "".join(f"flat.tif,{time},3\n" for time in range(40)))
timeline = run("timeline", ".", "--csv", "--rings", DEMO / "rings.csv")
assert [(int(row["time_s"]), row["status"]) for row in timeline] == [(t, "none") for t in range(40)]

# A fit reads every bin. With no tilt, even counts make a smooth profile, which the melt explains.
setup = pathlib.Path("setup.json")
setup.write_text(setup.read_text().replace('"tilt_degrees": 20', '"tilt_degrees": 0'))
pathlib.Path("series.csv").write_text("image,time_s,exposure_s\nflat.tif,0,3\nflat.tif,1,3\n")
timeline = run("timeline", ".", "--csv", "--rings", DEMO / "rings.csv", "--fit")
assert [row["status"] for row in timeline] == ["none", "none"], timeline
