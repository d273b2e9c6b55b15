// A short run on a tilted detector, with a holder and unequal exposures. Tests alter parts of it.
import csv
import server/scenarios { CommandResult }
import ../butter { Gaussian, halo }
import ../geometry { Axis, Geometry }
import ../inputs { Setup }
import ../main { with_program }
import ./rigs { Rig, run_timeline, write_series }

// A narrow, tilted detector that crosses all the rings.
pub const tilted_rig = Rig {
  setup: Setup {
    geometry: Geometry {
      wavelength_angstrom: 1.0,
      distance_mm: 200.0,
      pixel_size_mm: 0.1,
      beam_x_pixels: -330.0,
      beam_y_pixels: -60.0,
      tilt_degrees: 15.0,
      tilt_direction_degrees: 30.0,
    },
    profile: Axis { ..butter.axis, bins: 300 },
    search: butter.search,
  },
  width: 400,
}

// Spacings of 4.24, 4.58 and 3.98 Å.
pub const form_ii: List<Gaussian> = [Gaussian { q: 1.482, area: 10.0 }]

pub const form_v: List<Gaussian> = [
  Gaussian { q: 1.372, area: 30.0 },
  Gaussian { q: 1.579, area: 9.0 },
]

// The sample holder has a ring of its own, just where form II's is.
const holder: List<Gaussian> = [Gaussian { q: 1.482, area: 8.0 }]

pub fn cooling_image(sample: [Gaussian], seconds: F64) -> List<Int> {
  tilted_rig.photograph(holder + sample, seconds, level: 50.0)
}

pub fn with_cooling_run(scene: fn()) {
  with_program(() => {
    tilted_rig.write_run("form,d_angstrom,role\nII,4.24,main\nV,4.58,main\nV,3.98,required\n", [
      cooling_image([halo], 5.0),
      cooling_image([halo] + form_ii, 5.0),
      cooling_image(form_ii + form_v, 2000.0),
      cooling_image(form_v, 5.0),
    ])

    write_series("0.tif,0,5\n1.tif,10,5\n2.tif,20,2000\n3.tif,30,5")
    tilted_rig.write_image("empty.tif", cooling_image([], 4000.0))
    scene()
  })
}

pub fn run_cooling(options: Str = "") -> CommandResult {
  run_timeline("--background empty.tif --background-exposure 4000 {options}")
}

pub data Row is csv.Csv { time_s: Int, status: Text, forms: Text, share: F64?, strength: F64? }

pub fn cooling_rows() -> List<Row> { csv.decode<Row>(run_cooling("--csv").stdout, ',') }

pub fn story(rows: [Row]) -> List<Text> { rows.map(row => "{row.time_s} {row.status} {row.forms}") }
