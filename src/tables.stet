// Parses the two CSV tables: the reference rings, and the series of images.
import csv
import math { tau }
import ./forms { Form }
import ./geometry { Positive }

pub data Invalid { reason: Text }

fn decode<T: csv.Csv + Owned>(text: Str, optional_columns: [Str] = []) -> List<T> {
  options = csv.RecordOptions { allow_missing: optional_columns, trim_cells: true }
  rows = csv.decode<T>(text, ',', options) catch e { fail Invalid { reason: "{e}" } }
  if rows.is_empty() { fail Invalid { reason: "has no rows" } }
  rows
}

// The timeline joins names with a slash.
type FormName = Text where not it.is_empty() and not it.has('/'), "can't be empty or have a slash"

type Role = main | required | optional
data Ring is csv.Csv { form: FormName, d_angstrom: Positive, role: Role }

// Returns the forms in the order that they're first mentioned.
pub fn parse_forms(text: Str) -> List<Form> {
  var forms = List<Form>()
  for name, rings in decode<Ring>(text).group_by(ring => ring.form) {
    mains = positions(rings, :main)
    if mains.size != 1 {
      fail Invalid { reason: "form {name} needs one main ring, but has {mains.size}" }
    }

    (required, optional) = (positions(rings, :required), positions(rings, :optional))
    forms.push(Form { name, main: mains[0], required, optional })
  }

  forms
}

fn positions(rings: [Ring], role: Role) -> List<F64> {
  rings.filter(ring => ring.role == role).map(ring => tau / ring.d_angstrom)
}

type FileName = Text where not it.is_empty(), "can't be empty"
type Finite = F64 where it.is_finite(), "must be a finite number"

pub data Frame is csv.Csv {
  image: FileName,
  time_s: Finite,
  exposure_s: Positive,
  temperature_c: Finite?,
}

pub fn parse_series(text: Str) -> List<Frame> {
  frames = decode<Frame>(text, optional_columns: ["temperature_c"])
  for index in 1..frames.size {
    if frames[index].time_s < frames[index - 1].time_s {
      fail Invalid { reason: "{frames[index].image} is earlier than the image above it" }
    }
  }

  frames
}
