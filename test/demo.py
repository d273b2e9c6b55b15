#!/usr/bin/env python3
"""Runs the built program on the demo, and compares its timeline with what was simulated."""
import csv
import os
import pathlib
import shutil
import struct
import subprocess
import sys

DEMO = pathlib.Path(__file__).resolve().parent.parent / "demo"
sys.dont_write_bytecode = True
sys.path.insert(0, str(DEMO))
import simulate


def timeline(folder, *options, rings=DEMO / "rings.csv"):
    return subprocess.check_output(
        [os.environ["PROGRAM"], "timeline", folder, "--setup", DEMO / "setup.json",
         "--rings", rings, "--background", f"{folder}/empty.tif",
         "--background-exposure", str(simulate.BACKGROUND_EXPOSURE), *options], text=True)


def check(folder, run, tolerance, *options, rings=DEMO / "rings.csv"):
    output = timeline(folder, "--csv", *options, rings=rings)
    rows = list(csv.DictReader(output.splitlines()))

    def rows_at(time, status):
        return {row["forms"]: row for row in rows
                if row["time_s"] == str(time) and row["status"] == status}

    before = set()
    for time, _, _, amounts in run:
        now = set(amounts)
        assert set(rows_at(time, "present")) == now, output
        assert set(rows_at(time, "appeared")) == now - before, output
        assert set(rows_at(time, "disappeared")) == before - now, output
        assert not rows_at(time, "unmeasured") and not rows_at(time, "unexplained"), output
        for form, row in rows_at(time, "present").items():
            assert abs(float(row["share"]) - amounts[form] / sum(amounts.values())) < tolerance, row
        before = now


def strike(path, columns, count):
    """Sets some pixels of row 127. Columns 255 and 256 are at q = 1.252, far from every ring."""
    with open(path, "r+b") as image:
        for column in columns:
            image.seek(8 + 4 * (127 * simulate.WIDTH + column))
            image.write(struct.pack("=i", count))


simulate.main(pathlib.Path("run"))
check("run", simulate.RUN, 0.03)
check("run", simulate.RUN, 0.02, "--fit")
simulate.main(pathlib.Path("bloom"), simulate.BLOOM)
check("bloom", simulate.BLOOM, 0.02, "--fit")

# README.md shows these two timelines.
readme = (DEMO.parent / "README.md").read_text()
for table in timeline("run"), timeline("bloom", "--fit"):
    assert f"```\n{table}```" in readme, table

# These references are as far from the images' spacings as rounding could put them.
header, *references = csv.reader((DEMO / "rings.csv").read_text().splitlines())
for index, reference in enumerate(references):
    reference[1] = f"{float(reference[1]) + 0.005 * (-1) ** index:.3f}"
rounded = pathlib.Path("rounded.csv")
rounded.write_text("".join(",".join(row) + "\n" for row in [header, *references]))
check("run", simulate.RUN, 0.03, "--fit", rings=rounded)
check("bloom", simulate.BLOOM, 0.03, "--fit", rings=rounded)

shutil.copytree("run", "hot")
for count in 100_000_000, 1_000_000_000:
    strike("hot/empty.tif", [255], count)
    check("hot", simulate.RUN, 0.03)

FAINT = [(time, 24, 0.1, {"V": 0.1}) for time in range(3)]
simulate.main(pathlib.Path("faint"), FAINT)
strike("faint/0001.tif", [255, 256], 1_000_000)
check("faint", FAINT, 0.02, "--fit")
