"""Writes a made-up cooling run to the folder that's named, for setup.json and rings.csv.

With --bloom, it writes weeks of storage instead, in which form V turns to form VI.
"""
import array
import math
import pathlib
import random
import struct
import sys

WIDTH, HEIGHT = 487, 619
GAP_ROWS = {*range(195, 212), *range(407, 424)}
BACKGROUND_EXPOSURE = 20

# Each form's rings, as a spacing in ångströms and an area.
RINGS = {
    "II": [(4.24, 30)],
    "IV": [(4.35, 30), (4.15, 27), (3.97, 5), (3.81, 5)],
    "V": [(4.58, 30), (3.98, 10), (3.87, 7), (3.75, 7), (3.67, 5), (5.40, 4)],
    "VI": [(4.59, 30), (3.86, 8), (3.70, 12), (4.04, 3), (5.43, 4)],
}

# The time, temperature and exposure of each image, and how much of the butter is in each form.
RUN = [
    (0, 45, 2, {}),
    (120, 28, 2, {}),
    (240, 19, 2, {"II": 0.1}),
    (360, 16, 1, {"II": 0.3, "IV": 0.1}),
    (600, 18, 1, {"II": 0.15, "IV": 0.35}),
    (900, 22, 1, {"IV": 0.48, "V": 0.12}),
    (1500, 24, 0.5, {"IV": 0.21, "V": 0.49}),
    (2400, 24, 0.5, {"V": 0.8}),
]

WEEK = 7 * 24 * 3600
BLOOM = [
    (0, 28, 2, {"V": 0.8}),
    (1 * WEEK, 28, 2, {"V": 0.76, "VI": 0.04}),
    (2 * WEEK, 28, 2, {"V": 0.568, "VI": 0.232}),
    (3 * WEEK, 28, 2, {"V": 0.24, "VI": 0.56}),
    (4 * WEEK, 28, 2, {"VI": 0.8}),
]


def write_tiff(path, width, height, counts, kind="i"):
    pixels = array.array(kind, counts).tobytes()
    bits, sample_format = {"H": (16, 1), "I": (32, 1), "i": (32, 2), "f": (32, 3)}[kind]
    tags = [(256, width), (257, height), (258, bits), (259, 1), (262, 1), (273, 8), (278, height),
            (279, len(pixels)), (339, sample_format)]
    with open(path, "wb") as file:
        file.write(b"II" if sys.byteorder == "little" else b"MM")
        file.write(struct.pack("=HI", 42, 8 + len(pixels)) + pixels + struct.pack("=H", len(tags)))
        for tag, value in tags:
            file.write(struct.pack("=HHII", tag, 4, 1, value))
        file.write(bytes(4))


def view(column, row):
    """Returns a pixel's q and relative solid angle, or None if it's between two modules."""
    if row in GAP_ROWS:
        return None
    tilt = math.radians(8)
    x, y = (column + 0.5 - 240.3) * 0.172, (row + 0.5 - 305.8) * 0.172
    radius, depth = math.hypot(x, y * math.cos(tilt)), 150 + y * math.sin(tilt)
    q = 4 * math.pi * math.sin(math.atan2(radius, depth) / 2) / 1.033
    return q, math.cos(tilt) * (150 / math.hypot(radius, depth)) ** 3


def gaussian(q, center, width, area):
    sigma = width / 2.35482
    return area / (sigma * math.sqrt(math.tau)) * math.exp(-0.5 * ((q - center) / sigma) ** 2)


def holder(q):
    return 40 + gaussian(q, 1.7, 0.6, 30)


def butter(q, amounts):
    melt = gaussian(q, 1.39, 0.33, 100 * (1 - sum(amounts.values())))
    return melt + sum(gaussian(q, math.tau / spacing, 0.02, amount * area)
                      for form, amount in amounts.items() for spacing, area in RINGS[form])


def photograph(path, views, rate_at, exposure):
    step = 0.0001
    rates = [rate_at(index * step) for index in range(30_000)]

    def count(q, solid_angle):
        mean = rates[round(q / step)] * solid_angle * exposure
        return max(0, round(random.gauss(mean, math.sqrt(mean))))

    write_tiff(path, WIDTH, HEIGHT, [count(*pixel) if pixel else -1 for pixel in views])


def main(folder, run=RUN):
    random.seed(1)
    folder.mkdir(parents=True, exist_ok=True)
    views = [view(column, row) for row in range(HEIGHT) for column in range(WIDTH)]
    photograph(folder / "empty.tif", views, holder, BACKGROUND_EXPOSURE)
    with open(folder / "series.csv", "w") as series:
        series.write("image,time_s,exposure_s,temperature_c\n")
        for time, temperature, exposure, amounts in run:
            name = f"{time:04}.tif"
            photograph(folder / name, views, lambda q: holder(q) + butter(q, amounts), exposure)
            series.write(f"{name},{time},{exposure},{temperature}\n")


if __name__ == "__main__":
    if len(sys.argv) < 2 or sys.argv[2:] not in ([], ["--bloom"]):
        sys.exit("usage: simulate.py FOLDER [--bloom]")
    main(pathlib.Path(sys.argv[1]), BLOOM if sys.argv[2:] else RUN)
