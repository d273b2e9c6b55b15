// Reads the researcher's files. Every failure names the file that's at fault.
import cores
import io
import json { Json }
import ./bands
import ./forms { Form }
import ./geometry { Axis, Geometry, Positive }
import ./patterns { Pattern }
import ./peaks { Search }
import ./profile { Detector, Overflow, Profile }
import ./sections { Section, View }
import ./tables { Frame }
import ./tally { Detail }
import ./tiff

pub data BadInput { file: Text, reason: Text }

pub data Setup is Json { geometry: Geometry, profile: Axis, search: Search }
  where search.suits(profile),
    "ring_width must span from 3 bins to the whole profile, and ring_tolerance at least 1 bin"

pub fn read_setup(path: Path) -> Setup {
  file = io.open(path)
  contents = file.read_all()
  json.decode_strict<Setup>(contents) catch e { fail BadInput { file: file.name, reason: "{e}" } }
}

pub fn read_forms(path: Path) -> List<Form> { read_table(path, tables.parse_forms) }

pub fn read_patterns(path: Path, setup: Setup, ignored: [Text]) -> List<Pattern> {
  read_table(path, text => tables.parse_patterns(text, setup.profile, setup.search, ignored))
}

pub fn read_series(folder: Path) -> List<Frame> {
  read_table("{folder}/series.csv", tables.parse_series)
}

fn read_table<T: Owned>(path: Path, parse: fn(Str) -> List<T> fails tables.Invalid) -> List<T> {
  file = io.open(path)
  text = file.read_all().into_text() else fail file.error(:not_utf8)
  parse(text) catch e { fail BadInput { file: file.name, reason: e.reason } }
}

pub data Exposure { image: Path, seconds: Positive }

pub fn exposure_of(frame: Frame, folder: Path) -> Exposure {
  image = folder.resolve_inside(frame.image) catch _ {
    fail BadInput { file: frame.image, reason: "isn't a file inside the series' folder" }
  }

  Exposure { image, seconds: frame.exposure_s }
}

// What a detector is made from. It takes its size from `first_image`.
pub data Instrument { setup: Setup, first_image: Path, mask: Path?, background: Exposure? }

// A larger section has more pixels in each bin, but takes more memory to sort.
const section_pixels = 2 * bands.max_pixels

// Only a timeline reads the bins' centroids and background counts. Without `needs_totals`, they're
// left at 0, which is faster.
pub fn Instrument.detector(
  self,
  take details: List<Detail>,
  needs_totals: Bool = true,
) -> Detector {
  view = @view()
  mask_image = @mask.map(path => Image.open_for(view, path))
  background_image = @background.map(exposure => Image.open_for(view, exposure.image))

  sections = read_sections(view, details, mask_image, background_image, needs_totals)
  Detector(view, details, sections, @background?.seconds)
}

fn read_sections(
  view: View,
  details: [Detail],
  mask: Image?,
  background: Image?,
  needs_totals: Bool,
) -> List<Section> {
  claim if succeeds {
    profile.cover(result, view, details, view.width * view.height)
  }

  pixels = view.width * view.height
  starts = List.filled_by(pixels.ceil_div(section_pixels), index => index * section_pixels)
  sections = cores.map(starts, start => {
    size = min(section_pixels, pixels - start)
    read_section(view, details, start, size, mask, background, needs_totals)
  })

  prove every index, section in sections {
    section.source.is_part_of(
      view,
      details,
      starts[index],
      min(starts[index] + section_pixels, pixels),
    )
  }

  sections
}

fn read_section(
  view: View,
  details: [Detail],
  start: Size,
  size: Size,
  mask: Image?,
  background: Image?,
  needs_totals: Bool,
) -> Section {
  claim if succeeds { result.source.is_part_of(view, details, start, start + size) }

  view.section(
    details,
    start,
    size,
    (edit values) => read_or_zero(mask, start, edit values),
    (edit counts) => read_or_zero(background, start, edit counts),
    needs_totals,
  )
}

fn Instrument.view(self) -> View {
  first = Image.open(@first_image)
  (width, height) = (first.layout.width, first.layout.height)
  View { geometry: @setup.geometry, axis: @setup.profile, width, height }
}

const decoded_at_once = 4096

fn read_or_zero(image: Image?, start: Size, edit counts: [F32]) {
  given = image else return counts.fill(0.0)
  (size, kind) = (counts.size, given.layout.pixel_type)
  var buffer = [u8(0); 4 * decoded_at_once]
  for done in 0..size by decoded_at_once {
    edit part = counts[done..min(done + decoded_at_once, size)]
    edit bytes = buffer[..part.size * kind.size()]
    given.read(start + done, edit bytes)
    kind.decode(bytes, edit part)
  }
}

pub data Gathered { profile: Profile, lowest_bounded_mean: F64 }

// Returns none if a pixel that the detector doesn't check could be too bright in this image.
pub fn read_profile(detector: Detector, exposure: Exposure) -> Gathered? {
  image = Image.open_for(detector.view, exposure.image)
  kind = image.layout.pixel_type
  if detector.could_miss_overflow(exposure.seconds, kind) { return none }
  gathered = detector.gather(
    exposure.seconds,
    kind,
    (start, edit bytes) => image.read(start, edit bytes),
  ) catch Overflow(_) {
    fail BadInput { file: image.file.name, reason: "has a pixel that's too bright to correct" }
  }

  Gathered {
    profile: gathered,
    lowest_bounded_mean: detector.lowest_bounded_mean(exposure.seconds, kind),
  }
}

type Image { file: io.File, layout: tiff.Layout }

fn Image.open(path: Path) -> Image {
  file = io.open(path)
  layout = tiff.read_layout(
    file.size(),
    (at, edit buffer) => file.read_at(at, edit buffer),
  ) catch tiff.Problem(problem) {
    fail unreadable(file, problem)
  }

  Image { file, layout }
}

fn Image.open_for(view: View, path: Path) -> Image {
  image = Image.open(path)
  (width, height) = (image.layout.width, image.layout.height)
  if width != view.width or height != view.height {
    expected = "{view.width} by {view.height}"
    reason = "is {width} by {height} pixels, but the first image is {expected}"
    fail BadInput { file: image.file.name, reason }
  }

  image
}

fn Image.read(self, start: Size, edit bytes: [u8]) {
  @layout.read_pixels(
    start,
    edit bytes,
    (at, edit buffer) => @file.read_at(at, edit buffer),
  ) catch tiff.Problem(problem) {
    fail unreadable(@file, problem)
  }
}

fn unreadable(file: io.File, problem: tiff.Problem) -> BadInput {
  BadInput { file: file.name, reason: problem.message }
}
