// Lays out what the command prints.
import csv
import unicode
import ./forms { Form, Group }
import ./geometry { Geometry }
import ./profile { Profile }
import ./tables { Frame }
import ./timeline { Entry }

pub fn profile_csv(profile: Profile, geometry: Geometry) -> Text {
  var out = csv.Writer.for_programs(',', line_ending: :lf)
  out.write_row(["q", "two_theta_degrees", "pixels", "intensity", "noise"])
  for index, bin in profile.bins {
    q = profile.axis.center(index)
    out.write_row([
      cell(q),
      cell(geometry.two_theta_degrees(q)),
      "{bin.pixels}",
      cell(bin.intensity?.mean),
      cell(bin.intensity?.noise),
    ])
  }

  out.take_text()
}

// Each image has a row for each event, and then one for each group, or one that says there's none.
pub fn timeline_csv(entries: [Entry], forms: [Form]) -> Text {
  var out = csv.Writer.for_programs(',', line_ending: :lf)
  out.write_row([
    "time_s", "temperature_c", "image", "status", "forms", "share", "strength", "noise",
  ])
  for entry in entries {
    when = conditions(entry.frame) + [entry.frame.image]
    for form, event in entry.events {
      if event is some(change) {
        out.write_row(copy when + [change.name, forms[form].name, "", "", ""])
      }
    }

    if entry.findings.is_unexplained { out.write_row(copy when + ["unexplained", "", "", "", ""]) }
    for group in entry.findings.groups {
      numbers = [entry.findings.share(group), group.strength(), group.noise()].map(n => cell(n))
      out.write_row(copy when + ["present", group_name(group, forms)] + numbers)
    }

    if entry.findings.groups.is_empty() { out.write_row(copy when + ["none", "", "", "", ""]) }
  }

  out.take_text()
}

const full_bar = 20

pub fn timeline_table(entries: [Entry], forms: [Form]) -> Text {
  var rows: List<List<Text>> = [["time (s)", "°C", "forms", "share", "", "changes"]]
  for entry in entries {
    var lines = entry.findings.groups.map(group => share_cells(entry, group, forms))
    if lines.is_empty() { lines.push(["-", "", ""]) }
    rows.push(conditions(entry.frame) + lines[0] + [describe_events(entry, forms)])
    for line in lines[1..] { rows.push(["", ""] + line) }
  }

  unicode.format_table(rows, [:right, :right, :left, :right])
}

fn conditions(frame: Frame) -> List<Text> {
  ["{frame.time_s}", if frame.temperature_c is some(degrees) { "{degrees}" } else { "" }]
}

fn share_cells(entry: Entry, group: Group, forms: [Form]) -> List<Text> {
  share = entry.findings.share(group)
  length = (share * F64(full_bar)).round().to_int(0, full_bar) else panic("a share is from 0 to 1")
  [group_name(group, forms), "{(100.0 * share).to_fixed(1)}%", "#".repeat(length)]
}

fn describe_events(entry: Entry, forms: [Form]) -> Text {
  var phrases = List<Text>()
  for form, event in entry.events {
    if event is some(change) { phrases.push("{forms[form].name} {change.name}") }
  }

  if entry.findings.is_unexplained { phrases.push("unexplained rings") }
  phrases.join(", ")
}

fn group_name(group: Group, forms: [Form]) -> Text {
  group.forms.map(form => forms[form].name).join("/")
}

// Pixels are corrected in F32, so any more digits would mean nothing.
fn cell(number: F64?) -> Text {
  if number is some(value) { "{F32(value)}" } else { "" }
}
