#!/usr/bin/env python3
"""Each type of pixel has its own vector loops. In the built program, they have to agree."""
import array
import os
import pathlib
import subprocess
import sys

DEMO = pathlib.Path(__file__).resolve().parent.parent / "demo"
sys.dont_write_bytecode = True
sys.path.insert(0, str(DEMO))
from simulate import HEIGHT, WIDTH, butter, view, write_tiff

FLAGS = {"i": -1, "H": 0xffff, "I": 0xffff_ffff, "f": float("inf")}


def run(*arguments):
    return subprocess.check_output(
        [os.environ["PROGRAM"], *arguments, "--setup", DEMO / "setup.json",
         "--background", "empty.tif", "--background-exposure", "1"], text=True)


# The background is too bright, so the strengths depend on bins of which only the mean is gathered.
write_tiff("empty.tif", WIDTH, HEIGHT, [200] * (WIDTH * HEIGHT))
pathlib.Path("series.csv").write_text("image,time_s,exposure_s\nimage.tif,0,1\n")
views = [view(column, row) for row in range(HEIGHT) for column in range(WIDTH)]
counts = [pixel and round(butter(pixel[0], {"IV": 0.3, "V": 0.4})) for pixel in views]
counts[::37] = [None] * len(counts[::37])

outputs = set()
for kind, flag in FLAGS.items():
    write_tiff("image.tif", WIDTH, HEIGHT, [flag if n is None else n for n in counts], kind)
    timeline = run("timeline", ".", "--csv", "--rings", DEMO / "rings.csv")
    assert "present,IV," in timeline and "present,V," in timeline, timeline
    outputs.add((timeline, run("profile", "image.tif", "--exposure", "1")))
assert len(outputs) == 1
