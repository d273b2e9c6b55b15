import ./butter { peak }
import ./forms { Findings }
import ./tables { Frame }

const known = ["II", "III", "V"].map(name => Form { name, main: 1.0 })

const cooling: List<Entry> = [
  Entry {
    frame: Frame { image: "a,1.tif", time_s: 0.0, exposure_s: 1.0, temperature_c: none },
    findings: Findings { verdicts: [], groups: [] },
    events: [none, none, :unmeasured],
  },
  Entry {
    frame: Frame { image: "b.tif", time_s: 7.5, exposure_s: 1.0, temperature_c: 18.2 },
    findings: Findings {
      verdicts: [],
      groups: [
        Group { forms: [0, 1], rings: [peak(1.48, 4.0, 0.3), peak(1.5, 2.0, 0.4)] },
        Group { forms: [2], rings: [peak(1.37, 2.0, 0.1)] },
      ],
    },
    events: [:appeared, :appeared, none],
  },
]

test "the timeline as CSV" {
  expect timeline_csv(cooling, known).lines() == [
    "time_s,temperature_c,image,status,forms,share,strength,noise",
    `0,,"a,1.tif",unmeasured,V,,,`,
    `0,,"a,1.tif",none,,,,`,
    "7.5,18.2,b.tif,appeared,II,,,",
    "7.5,18.2,b.tif,appeared,III,,,",
    "7.5,18.2,b.tif,present,II/III,0.75,6,0.5",
    "7.5,18.2,b.tif,present,V,0.25,2,0.1",
  ]
}

test "the timeline as a table" {
  expect timeline_table(cooling, known).lines() == [
    "time (s)    °C  forms   share                   changes",
    "       0        -                               V unmeasured",
    "     7.5  18.2  II/III  75.0%  ###############  II appeared, III appeared",
    "                V       25.0%  #####",
  ]
}

test "an unexplained image says so after its other events" {
  var entry = cooling[0]
  entry.findings.is_unexplained = true
  expect timeline_table([entry], known).ends_with("V unmeasured, unexplained rings\n")
  expect timeline_csv([entry], known).lines()[1..]
    == [`0,,"a,1.tif",unmeasured,V,,,`, `0,,"a,1.tif",unexplained,,,,`, `0,,"a,1.tif",none,,,,`]
}
