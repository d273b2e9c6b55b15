// Reads the researcher's files. Every failure names the file that's at fault.
import io
import json { Json }
import ./forms { Form }
import ./geometry { Axis, Geometry, Positive }
import ./peaks { Search }
import ./profile { Detector, Gatherer, Overflow, Profile }
import ./tables { Frame }
import ./tiff

pub data BadInput { file: Text, reason: Text }

pub data Setup is Json { geometry: Geometry, profile: Axis, search: Search }
  where search.suits(profile),
    "ring_width must span from 3 bins to the whole profile, and ring_tolerance at least 1 bin"

pub fn read_setup(path: Path) -> Setup {
  file = io.open(path)
  contents = file.read_all()
  json.decode_strict<Setup>(contents) catch e { fail BadInput { file: file.name, reason: "{e}" } }
}

pub fn read_forms(path: Path) -> List<Form> { read_table(path, tables.parse_forms) }

pub fn read_series(folder: Path) -> List<Frame> {
  read_table("{folder}/series.csv", tables.parse_series)
}

fn read_table<T: Owned>(path: Path, parse: fn(Str) -> List<T> fails tables.Invalid) -> List<T> {
  file = io.open(path)
  text = file.read_all().into_text() else fail file.error(:not_utf8)
  parse(text) catch e { fail BadInput { file: file.name, reason: e.reason } }
}

pub data Exposure { image: Path, seconds: Positive }

pub fn exposure_of(frame: Frame, folder: Path) -> Exposure {
  image = folder.resolve_inside(frame.image) catch _ {
    fail BadInput { file: frame.image, reason: "isn't a file inside the series' folder" }
  }

  Exposure { image, seconds: frame.exposure_s }
}

// The detector takes its size from `first_image`.
pub fn read_detector(
  setup: Setup,
  first_image: Path,
  mask: Path?,
  background: Exposure?,
) -> Detector {
  first = Image.open(first_image)
  layout = first.layout
  var detector = Detector(setup.geometry, setup.profile, layout.width, layout.height)
  if mask is some(path) { detector.apply_mask(Image.open_for(detector, path).counts()) }
  if background is some(exposure) {
    detector.set_background(Image.open_for(detector, exposure.image).counts(), exposure.seconds)
  }

  detector
}

pub fn read_profile(detector: Detector, exposure: Exposure) -> Profile {
  image = Image.open_for(detector, exposure.image)
  var gatherer = Gatherer(detector, exposure.seconds)
  image.each_block(counts => gatherer.add(counts))
  gatherer.finish() catch Overflow(_) {
    fail BadInput { file: image.file.name, reason: "has a pixel that's too bright to correct" }
  }
}

type Image { file: io.File, layout: tiff.Layout }

fn Image.open(path: Path) -> Image {
  file = io.open(path)
  layout = tiff.read_layout(
    file.size(),
    (at, edit buffer) => file.read_at(at, edit buffer),
  ) catch tiff.Problem(problem) {
    fail unreadable(file, problem)
  }

  Image { file, layout }
}

fn Image.open_for(detector: Detector, path: Path) -> Image {
  image = Image.open(path)
  (width, height) = (image.layout.width, image.layout.height)
  if width != detector.width or height != detector.height {
    expected = "{detector.width} by {detector.height}"
    reason = "is {width} by {height} pixels, but the first image is {expected}"
    fail BadInput { file: image.file.name, reason }
  }

  image
}

fn Image.each_block(self, visit: fn([F32])) {
  var blocks = @layout.blocks()
  loop {
    block = blocks.next(
      (at, edit buffer) => @file.read_at(at, edit buffer)
    ) catch tiff.Problem(problem) {
      fail unreadable(@file, problem)
    }

    visit(block else break)
  }
}

fn unreadable(file: io.File, problem: tiff.Problem) -> BadInput {
  BadInput { file: file.name, reason: problem.message }
}

fn Image.counts(self) -> List<F32> {
  var counts = List<F32>()
  @each_block(block => counts.extend(block))
  counts
}
