"""Writes an hour's cooling run to the folder that's named, as a load to time the timeline on.

There are 60 images from a Pilatus 2M, of 10 MB each, and the series lists them 60 times over.
"""
import array
import json
import math
import multiprocessing
import pathlib
import random
import sys

sys.dont_write_bytecode = True
sys.path.insert(0, str(pathlib.Path(__file__).resolve().parent.parent / "demo"))
from simulate import butter, holder, write_tiff

WIDTH, HEIGHT, FILES, FRAMES = 1475, 1679, 60, 3600
BEAM_X, BEAM_Y, DISTANCE, PIXEL_SIZE, WAVELENGTH = 731.3, 851.8, 380, 0.172, 1.033
TILT, DIRECTION = 8, 60
BACKGROUND_EXPOSURE = 20
Q_STEP = 0.0001


def view(column, row):
    """Returns a pixel's q in steps, and its relative solid angle, which is 0 between modules."""
    if column % 494 >= 487 or row % 212 >= 195:
        return 0, 0
    tilt, direction = math.radians(TILT), math.radians(DIRECTION)
    x, y = (column + 0.5 - BEAM_X) * PIXEL_SIZE, (row + 0.5 - BEAM_Y) * PIXEL_SIZE
    up_slope = x * math.cos(direction) + y * math.sin(direction)
    along_hinge = y * math.cos(direction) - x * math.sin(direction)
    radius = math.hypot(up_slope * math.cos(tilt), along_hinge)
    depth = DISTANCE + up_slope * math.sin(tilt)
    q = 4 * math.pi * math.sin(math.atan2(radius, depth) / 2) / WAVELENGTH
    return round(q / Q_STEP), math.cos(tilt) * (DISTANCE / math.hypot(radius, depth)) ** 3


def is_masked(column, row):
    x, y = column - BEAM_X, row - BEAM_Y
    return math.hypot(x, y) < 90 or (y > 0 and abs(x) < 12) or random.random() < 0.002


def amounts_at(progress):
    def ramp(start, end):
        return min(1, max(0, (progress - start) / (end - start)))

    return {"II": 0.3 * (ramp(0.1, 0.25) - ramp(0.3, 0.45)),
            "IV": 0.5 * (ramp(0.25, 0.45) - ramp(0.55, 0.8)),
            "V": 0.8 * ramp(0.5, 0.85)}


def photograph(path, amounts, exposure):
    random.seed(path.name)
    rates = [holder(step * Q_STEP) + (2 * butter(step * Q_STEP, amounts) if amounts else 0)
             for step in range(40_000)]
    means = (rates[step] * solid_angle * exposure for step, solid_angle in zip(STEPS, SOLID_ANGLES))
    write_tiff(path, WIDTH, HEIGHT,
               (max(0, round(random.gauss(mean, math.sqrt(mean)))) if mean else -1
                for mean in means))


def main(folder):
    random.seed(1)
    folder.mkdir(parents=True, exist_ok=True)
    (folder / "setup.json").write_text(json.dumps({
        "geometry": {"wavelength_angstrom": WAVELENGTH, "distance_mm": DISTANCE,
                     "pixel_size_mm": PIXEL_SIZE, "beam_x_pixels": BEAM_X, "beam_y_pixels": BEAM_Y,
                     "tilt_degrees": TILT, "tilt_direction_degrees": DIRECTION},
        "profile": {"q_min": 0.2, "q_max": 2.2, "bins": 1000},
        "search": {"ring_width": 0.02},
    }))
    (folder / "series.csv").write_text("image,time_s,exposure_s,temperature_c\n" + "".join(
        f"{time % FILES:02}.tif,{time},1,{45 - 25 * time / FRAMES:.2f}\n"
        for time in range(FRAMES)))
    write_tiff(folder / "mask.tif", WIDTH, HEIGHT,
               (is_masked(column, row) for row in range(HEIGHT) for column in range(WIDTH)))
    images = [(folder / f"{index:02}.tif", amounts_at(index / FILES), 1) for index in range(FILES)]
    with multiprocessing.Pool() as pool:
        pool.starmap(photograph, [(folder / "empty.tif", None, BACKGROUND_EXPOSURE), *images])


STEPS, SOLID_ANGLES = (array.array(kind, values) for kind, values in zip(
    "id", zip(*(view(column, row) for row in range(HEIGHT) for column in range(WIDTH)))))

if __name__ == "__main__":
    if len(sys.argv) != 2:
        sys.exit("usage: cooling_run.py FOLDER")
    main(pathlib.Path(sys.argv[1]))
