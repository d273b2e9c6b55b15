// The timeline with `--fit`, given references that are rounded, or a little off in other ways.
import math { tau }
import server/scenarios
import ../butter { Gaussian, halo }
import ../cocoa { References, Widths }
import ../geometry { Axis, Positive }
import ../main { with_program }
import ./rigs { long_rig, timeline_rows }
import ./samples { image_of, narrow, pure, unequal }

// Where each pattern's rings really are, in the order of the references.
table true_spacings(name: Str) -> List<F64> {
  "I"   => [4.19, 3.695]
  "II"  => [4.243]
  "III" => [4.246, 3.864]
  "IV"  => [4.346, 4.154, 3.967, 3.805]
  "V"   => [4.584, 3.976, 3.866, 3.746, 3.674, 5.396]
  "VI"  => [4.586, 3.864, 3.696, 4.04, 5.43]
  else  => [4.714, 4.516, 4.354, 4.256, 4.034, 3.946, 3.784, 3.586, 3.534]  // Sugar.
}

// The melt and these patterns, whose references only have their spacings to two decimals.
fn true_sample(references: Str, names: [Str], shift: F64 = 0.0) -> List<Gaussian> {
  var parts = cocoa.melt
  for pattern in References.of(references).patterns.filter(known => names.has(known.name)) {
    for index, ring in cocoa.crystals(pattern, 340.0) {
      parts.push(Gaussian { ..ring, q: tau / true_spacings(pattern.name)[index] + shift })
    }
  }

  parts
}

// The timeline's rows, for an image of each list of patterns.
fn rounded_rows(
  references: Str,
  samples: [List<Str>],
  options: Str = "--fit",
  shift: F64 = 0.0,
) -> List<Text> {
  images = samples.map(names => long_rig.photograph(true_sample(references, names, shift)))
  long_rig.write_run(references, images)
  timeline_rows(options)
}

test "rounded spacings don't show bloom in pure V, or make III into II" with scenarios {
  with_program(() => {
    expect rounded_rows(narrow, [["V"], ["VI"]]) == [
      "       0      V      100.0%  ####################  V appeared",
      "      10      VI     100.0%  ####################  V disappeared, VI appeared",
    ]

    expect rounded_rows(narrow, [["III"], ["II"]]) == [
      "       0      III    100.0%  ####################  III appeared",
      "      10      II     100.0%  ####################  II appeared, III disappeared",
    ]
  })
}

test "with rounded spacings and unequal widths, a fit follows each form in turn" with scenarios {
  with_program(() => {
    expect rounded_rows(unequal, [[], ["I"], ["II"], ["III"], ["IV"], ["V"], []]) == [
      "       0      -",
      "      10      I      100.0%  ####################  I appeared",
      "      20      II     100.0%  ####################  I disappeared, II appeared",
      "      30      III    100.0%  ####################  II disappeared, III appeared",
      "      40      IV     100.0%  ####################  III disappeared, IV appeared",
      "      50      V      100.0%  ####################  IV disappeared, V appeared",
      "      60      -                                    V disappeared",
    ]
  })
}

test "spacings may be rounded on top of a common shift" with scenarios {
  with_program(() => {
    expect rounded_rows(narrow, [["IV"], ["V"]], shift: 0.006) == [
      "       0      IV     100.0%  ####################  IV appeared",
      "      10      V      100.0%  ####################  IV disappeared, V appeared",
    ]
  })
}

test "an ignored pattern with rounded spacings shows no form" with scenarios {
  with_program(() => {
    expect rounded_rows(
      Widths.narrow.csv(cocoa.forms_and_sugar),
      [["sugar"], ["sugar", "V"]],
      "--fit --ignore sugar",
    ) == ["       0      -", "      10      V      100.0%  ####################  V appeared"]

    expect rounded_rows(narrow, [["V"], ["VI"]], "--fit --ignore V")
      == ["       0      -", "      10      VI     100.0%  ####################  VI appeared"]
  })
}

test "rounded spacings aren't unexplained, but an unlisted ring beside them is" with scenarios {
  with_program(() => {
    v = true_sample(narrow, ["V"])
    images = [long_rig.photograph(v), long_rig.photograph(v + [Gaussian { q: 1.85, area: 300.0 }])]
    long_rig.write_run(narrow, images)
    expect timeline_rows("--fit") == [
      "       0      V      100.0%  ####################  V appeared",
      "      10      V      100.0%  ####################  unexplained rings",
    ]
  })
}

// The timeline's rows, for an image of each form with these spacings. A bin is 0.001 wide.
fn sharp_rows(ring_width: Positive, samples: [(Str, List<F64>)]) -> List<Text> {
  axis = Axis { q_min: 1.13, q_max: 1.75, bins: 620 }
  rig = rigs.one_bin_per_column(axis, 6283.0, -1130.0, ring_width)
  images = samples.map(((form, spacings)) => {
    var rings = Widths.narrow.references().crystals(form, 50.0)
    for index, edit ring in rings { (ring.q, ring.width) = (tau / spacings[index], ring_width) }
    rig.photograph(
      rings + [Gaussian { ..halo, area: 200.0 }, Gaussian { ..cocoa.melt[1], area: 5e4 }]
    )
  })

  rig.write_run(narrow, images)
  timeline_rows("--fit")
}

test "rounded spacings lose no form whose rings are sharp, and leave nothing unexplained"
    with scenarios {
  with_program(() => {
    (v, vi) = ([4.584, 3.984, 3.866, 3.754, 3.666, 5.4], [4.586, 3.856, 3.704, 4.04, 5.43])
    expect sharp_rows(each(0.0035, 0.004), [("V", copy v[..]), ("VI", copy vi[..])]) == [
      "       0      V      100.0%  ####################  V appeared",
      "      10      VI     100.0%  ####################  V disappeared, VI appeared",
    ]
  })
}

test "sharp III with a rounded spacing isn't II" with scenarios {
  with_program(() => {
    expect sharp_rows(0.0031, [("III", [4.246, 3.86])])
      == ["       0      III    100.0%  ####################  III appeared"]
  })
}

test "with V ignored, bloom shows once there's some VI" with scenarios {
  with_program(() => {
    a_tenth_off = unequal
      .replace("V,3.98,required,10,", "V,3.98,required,9,0.022")
      .replace("V,3.75,required,7,", "V,3.75,required,6.3,")
      .replace("V,3.67,optional,5,", "V,3.67,optional,5.5,0.022")
    images = [
      pure("V"),
      image_of(a_tenth_off, [("V", 350.0)]),
      image_of(unequal, [("V", 280.0), ("VI", 120.0)]),
      image_of(unequal, [("V", 120.0), ("VI", 280.0)]),
    ]

    long_rig.write_run(unequal, images)
    expect timeline_rows("--fit --ignore V") == [
      "       0      -",
      "      10      -",
      "      20      VI     100.0%  ####################  VI appeared",
      "      30      VI     100.0%  ####################",
    ]
  })
}

// Each ring is given as its spacing, its area on the references' scale, and its width.
fn bright_rings(rings: [(F64, F64, F64)]) -> List<Gaussian> {
  rings.map(((spacing, area, width)) => Gaussian { q: tau / spacing, area: 500.0 * area, width })
}

// It has enough counts to show errors of a few percent in the references.
fn bright_image(rings: List<Gaussian>) -> List<Int> {
  long_rig.photograph(rings + cocoa.melt + [Gaussian { ..halo, area: 1e4 }])
}

test "pure V in chocolate shows no bloom, though its errors and sugar's add up to some"
    with scenarios {
  with_program(() => {
    sugar = [
      (4.71, 32.7),
      (4.52, 24.0),
      (4.35, 5.45),
      (4.26, 7.63),
      (4.03, 6.0),
      (3.95, 4.0),
      (3.78, 5.46),
      (3.586, 32.7),
      (3.53, 13.08),
    ].map(((spacing, area)) => (spacing, area, 0.02))
    v = [
      (4.58, 30.0, 0.02),
      (3.98, 9.1, 0.02),
      (3.87, 7.0, 0.02),
      (3.75, 6.37, 0.02),
      (3.674, 5.45, 0.0218),
      (5.4, 3.64, 0.02),
    ]

    vi = Widths.narrow.references().crystals("VI", 15_000.0)
    images = [bright_rings(v), vi].map(rings => bright_image(bright_rings(sugar) + rings))
    long_rig.write_run(Widths.narrow.csv(cocoa.forms_and_sugar), images)
    expect timeline_rows("--fit --ignore sugar") == [
      "       0      V      100.0%  ####################  V appeared",
      "      10      VI     100.0%  ####################  V disappeared, VI appeared",
    ]
  })
}

test "pure V with wide rings shows no bloom, though its errors add up to some" with scenarios {
  with_program(() => {
    v = bright_rings([
      (4.58, 27.3, 0.05),
      (3.98, 9.1, 0.05),
      (3.866, 7.0, 0.0455),
      (3.746, 7.0, 0.05),
      (3.67, 5.45, 0.05),
      (5.404, 4.0, 0.0545),
    ])

    long_rig.write_run(Widths.wide.csv(), [bright_image(v)])
    expect timeline_rows("--fit")
      == ["       0      V      100.0%  ####################  V appeared"]
  })
}
