// Lays out what the command prints.
import csv
import ./geometry { Geometry }
import ./profile { Profile }

pub fn profile_csv(profile: Profile, geometry: Geometry) -> Text {
  var out = csv.Writer.for_programs(',', line_ending: :lf)
  out.write_row(["q", "two_theta_degrees", "pixels", "intensity", "noise"])
  for index, bin in profile.bins {
    q = profile.axis.center(index)
    out.write_row([
      cell(q),
      cell(geometry.two_theta_degrees(q)),
      "{bin.pixels}",
      cell(bin.intensity?.mean),
      cell(bin.intensity?.noise),
    ])
  }

  out.take_text()
}

// Pixels are corrected in F32, so more digits than its would mean nothing.
fn cell(number: F64?) -> Text {
  if number is some(value) { "{F32(value)}" } else { "" }
}
