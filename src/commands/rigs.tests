// Detectors for the tests that run the whole command, and the files of a run on one.
import json
import random
import server/scenarios { CommandResult, run_command, write_file }
import ../butter { Gaussian }
import ../cocoa
import ../geometry { Axis, Geometry }
import ../inputs { Setup }
import ../plain
import ../tiff_writer { Style }

// A detector that's a few pixels high, and its setup.
pub data Rig { setup: Setup, width: Size, height: Size = 4 }

// Each column has a bin to itself, if the distance and the beam suit the axis.
pub fn one_bin_per_column(
  axis: Axis,
  distance_mm: F64,
  beam_x_pixels: F64,
  ring_width: F64 = 0.02,
) -> Rig {
  placement = Geometry {
    wavelength_angstrom: 0.1,
    distance_mm,
    pixel_size_mm: 0.1,
    beam_x_pixels,
    beam_y_pixels: 2.0,
  }

  var search = butter.search
  search.ring_width = ring_width
  Rig { setup: Setup { geometry: placement, profile: axis, search }, width: axis.bins }
}

// A ring is four bins wide.
pub const short_rig =
  one_bin_per_column(Axis { q_min: 1.28, q_max: 1.76, bins: 96 }, 1256.4, -256.0)

// It takes in the whole halo, as a fit needs. A ring is five bins wide.
pub const long_rig = one_bin_per_column(cocoa.axis, 1570.4, -250.0)

pub fn Rig.q(self, pixel: Int) -> F64 { plain.q(@setup.geometry, pixel % @width, pixel / @width) }

// The counts of these parts on top of an even level, with their noise.
pub fn Rig.photograph(self, parts: [Gaussian], seconds: F64 = 1.0, level: F64 = 0.0) -> List<Int> {
  var rng = random.new(parts.size)
  List.filled_by(@width * @height, pixel => {
    rate = level + butter.intensity(parts, @q(pixel))
    mean = rate * seconds / plain.weight(@setup.geometry, pixel % @width, pixel / @width)
    (mean + mean.sqrt() * rng.normal()).round().to_int() else panic("it's a small number")
  })
}

pub fn Rig.write_image(self, path: Str, pixels: [Int]) {
  write_file(path, tiff_writer.write(@width, pixels))
}

pub fn Rig.write_float_image(self, path: Str, pixels: [F32]) {
  bits = pixels.map(pixel => Int(pixel.bits()))
  write_file(path, tiff_writer.write(@width, bits, Style { pixel_type: :float32 }))
}

// Writes all that a timeline reads. The images are ten seconds apart, and each took one.
pub fn Rig.write_run(self, references: Str, images: [List<Int>]) {
  write_file("setup.json", json.encode(@setup))
  write_file("rings.csv", references)
  for index, image in images { @write_image("run/{index}.tif", image) }
  write_series(List.filled_by(images.size, index => "{index}.tif,{10 * index},1").join("\n"))
}

pub fn write_series(rows: Str) {
  write_file("run/series.csv", "image,time_s,exposure_s\n{rows}\n")
}

pub const with_background = "--background empty.tif --background-exposure 1"

pub fn run_timeline(options: Str = "") -> CommandResult {
  run_command("timeline run --setup setup.json --rings rings.csv {options}")
}

// The lines that a timeline prints below its heading.
pub fn timeline_rows(options: Str = "") -> List<Text> {
  result = run_timeline(options)
  expect result.exit_code == 0
  result.stdout.lines()[1..].map(line => "{line}")
}

pub fn refusal(message: Str) -> CommandResult {
  CommandResult { exit_code: 1, stderr: "cocoa-rings: {message}\n" }
}
