// Parses the two CSV tables: the reference rings, and the series of images.
import csv
import math { tau }
import ./forms { Form }
import ./geometry { Axis, Positive }
import ./patterns { Pattern }
import ./peaks { Search }

pub data Invalid { reason: Text }

fn decode<T: csv.Csv + Owned>(text: Str, optional_columns: [Str] = []) -> List<T> {
  options = csv.RecordOptions { allow_missing: optional_columns, trim_cells: true }
  rows = csv.decode<T>(text, ',', options) catch e { fail Invalid { reason: "{e}" } }
  if rows.is_empty() { fail Invalid { reason: "has no rows" } }
  rows
}

// The timeline joins names with a slash.
type FormName = Text where not it.is_empty() and not it.has('/'), "can't be empty or have a slash"

type Role = main | required | optional
data Ring is csv.Csv { form: FormName, d_angstrom: Positive, role: Role }

// Returns the forms in the order that they're first mentioned.
pub fn parse_forms(text: Str) -> List<Form> {
  var forms = List<Form>()
  for name, rings in decode<Ring>(text).group_by(ring => ring.form) {
    mains = positions(rings, :main)
    check_main_rings(name, mains.size)
    (required, optional) = (positions(rings, :required), positions(rings, :optional))
    forms.push(Form { name, main: mains[0], required, optional })
  }

  forms
}

fn check_main_rings(name: Str, count: Size) {
  if count != 1 {
    fail Invalid { reason: "form {name} needs one main ring, but has {count}" }
  }
}

fn positions(rings: [Ring], role: Role) -> List<F64> {
  rings.filter(ring => ring.role == role).map(ring => tau / ring.d_angstrom)
}

type Area = F64 where 0.0 < it < F64.infinity(), "must be a positive number"

// The same row, with the columns that only a fit reads.
data ShapedRing is csv.Csv {
  form: FormName,
  d_angstrom: Positive,
  role: Role,
  area: Area,
  width: Positive?,
}

// Returns the patterns in the order that they're first mentioned.
pub fn parse_patterns(
  text: Str,
  axis: Axis,
  search: Search,
  ignored: [Text] = [],
) -> List<Pattern> {
  var found = List<Pattern>()
  for name, rows in decode<ShapedRing>(text, optional_columns: ["width"])
      .group_by(row => row.form) {
    for row in rows {
      if row.width is some(width) and not can_be_fitted(width, axis, search) {
        fail Invalid {
          reason: "form {name} has a width of {width}, but it must be from 3 bins to half of halo_width",
        }
      }
    }

    mains = shapes(rows, :main, search)
    check_main_rings(name, mains.size)
    (required, optional) = (shapes(rows, :required, search), shapes(rows, :optional, search))
    found.push(Pattern { name, main: mains[0], required, optional, is_ignored: ignored.has(name) })
  }

  for name in ignored {
    if not found.any(pattern => pattern.name == name) {
      fail Invalid { reason: "has no form named {name}, which was given to --ignore" }
    }
  }

  found
}

// Rounding mustn't turn down a width that's written as just three bins.
fn can_be_fitted(width: F64, axis: Axis, search: Search) -> Bool {
  width / axis.bin_width() >= 3.0 - 1e-9 and 2.0 * width <= search.halo_width
}

fn shapes(rows: [ShapedRing], role: Role, search: Search) -> List<patterns.Ring> {
  largest = rows.map(row => row.area).max() else panic("a form has the row that named it")
  rows.filter(row => row.role == role).map(row => patterns.Ring {
    q: tau / row.d_angstrom,
    area: row.area / largest,
    width: row.width else search.ring_width,
  })
}

type FileName = Text where not it.is_empty(), "can't be empty"
type Finite = F64 where it.is_finite(), "must be a finite number"

pub data Frame is csv.Csv {
  image: FileName,
  time_s: Finite,
  exposure_s: Positive,
  temperature_c: Finite?,
}

pub fn parse_series(text: Str) -> List<Frame> {
  frames = decode<Frame>(text, optional_columns: ["temperature_c"])
  for index in 1..frames.size {
    if frames[index].time_s < frames[index - 1].time_s {
      fail Invalid { reason: "{frames[index].image} is earlier than the image above it" }
    }
  }

  frames
}
