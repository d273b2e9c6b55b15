import ./butter

const rings_header = "form,d_angstrom,role\n"
const series_header = "image,time_s,exposure_s\n"

test "a form's rings are collected from anywhere in the table" {
  expect parse_forms("{rings_header}V,4,required\nII, 2 ,main\nV,1,main\nV,8,optional\n") == [
    Form { name: "V", main: tau, required: [tau / 4.0], optional: [tau / 8.0] },
    Form { name: "II", main: tau / 2.0 },
  ]
}

test "a form has exactly one main ring" {
  expect parse_forms("{rings_header}V,4,optional\n") fails Invalid {
    reason: "form V needs one main ring, but has 0",
  }

  expect parse_forms("{rings_header}V,4,main\nV,5,main\n") fails Invalid {
    reason: "form V needs one main ring, but has 2",
  }
}

test "a bad ring is refused" {
  row = each("", "V,0,main", "V,-4,main", "V,nan,main", "V,4,strong", ",4,main", "V/VI,4,main")
  expect parse_forms("{rings_header}{row}\n") fails Invalid { .. }
}

const shaped_header = "form,d_angstrom,role,area,width\n"

// A bin is 0.004 wide, and the halo 0.25.
fn patterns_in(text: Str) -> List<Pattern> {
  parse_patterns(text, Axis { q_min: 1.0, q_max: 2.024, bins: 256 }, butter.search)
}

test "a pattern's areas may be on any scale, and a blank width is ring_width" {
  scale = each(1.0, 2.0.powi(-900), 2.0.powi(900))
  rows = "V,4,required,{4.0 * scale},0.012\nV,1,main,{scale},\nV,8,optional,{2.0 * scale},0.125\n"
  expect patterns_in("{shaped_header}{rows}") == [
    Pattern {
      name: "V",
      main: patterns.Ring { q: tau, area: 0.25, width: 0.02 },
      required: [patterns.Ring { q: tau / 4.0, area: 1.0, width: 0.012 }],
      optional: [patterns.Ring { q: tau / 8.0, area: 0.5, width: 0.125 }],
    },
  ]

  expect patterns_in("{shaped_header}{rows}").map(pattern => pattern.form())
    == parse_forms("{shaped_header}{rows}")
}

test "a pattern needs its areas and one main ring, but not the column of widths" {
  expect patterns_in("form,d_angstrom,role,area\nV,4,main,3\n")[0].main.width == 0.02
  expect patterns_in("{rings_header}V,4,main\n") fails Invalid { .. }
  expect patterns_in("{shaped_header}V,4,optional,3,\n") fails Invalid {
    reason: "form V needs one main ring, but has 0",
  }
}

test "a bad area or width is refused, but only by a fit" {
  cells = each(",", "0,", "-1,", "nan,", "inf,", "big,", "1,0.0119", "1,0.1251", "1,0", "1,nan")
  text = "{shaped_header}V,4,main,1,\nV,3,optional,{cells}\n"
  expect patterns_in(text) fails Invalid { .. }
  expect parse_forms(text) == [Form { name: "V", main: tau / 4.0, optional: [tau / 3.0] }]
}

test "a series may leave out its temperatures" {
  frame = Frame { image: "a.tif", time_s: 1.5, exposure_s: 2.0, temperature_c: none }
  expect parse_series("{series_header}a.tif,1.5,2\n") == [frame]
  expect parse_series("temperature_c,{series_header}-4,a.tif,1.5,2\n,a.tif,1.5,2\n")
    == [Frame { ..frame, temperature_c: -4.0 }, frame]
}

test "a series that's empty, unexposed or out of order is refused" {
  expect parse_series(series_header) fails Invalid { reason: "has no rows" }
  expect parse_series("{series_header}a.tif,0,0\n") fails Invalid { .. }
  expect parse_series("{series_header}a.tif,5,1\nb.tif,4,1\n") fails Invalid {
    reason: "b.tif is earlier than the image above it",
  }
}

test "a frame needs an image, and finite numbers" {
  row = each(",1,1,20", "a.tif,nan,1,20", "a.tif,1,inf,20", "a.tif,1,1,inf")
  expect parse_series("image,time_s,exposure_s,temperature_c\n{row}\n") fails Invalid { .. }
}
