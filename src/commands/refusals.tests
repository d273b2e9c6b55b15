// The inputs and command lines that a timeline refuses.
import server/scenarios { run_command, write_file }
import ../butter
import ../cocoa { Widths }
import ../geometry { Axis, Geometry }
import ../inputs { Setup }
import ../main { with_program }
import ../tiff_writer
import ./cooling_run { cooling_image, run_cooling, tilted_rig, with_cooling_run }
import ./rigs { Rig, long_rig, refusal, run_timeline, write_series }
import ./samples { narrow, pure, unequal }

test "one bad image is named, and no part of the timeline is printed" with scenarios {
  with_cooling_run(() => {
    whole = tiff_writer.write(tilted_rig.width, cooling_image([], 1.0))
    for size in [5000, whole.size - 1] {
      write_file("run/3.tif", whole[..size])
      expect run_cooling() == refusal("run/3.tif: is cut short")
    }

    tilted_rig.write_image("run/3.tif", List.filled(tilted_rig.width, 0))
    expect run_cooling()
      == refusal("run/3.tif: is 400 by 1 pixels, but the first image is 400 by 4")
    write_series("0.tif,0,5\n../empty.tif,1,5")
    expect run_cooling() == refusal("../empty.tif: isn't a file inside the series' folder")
    write_series("")
    expect run_cooling() == refusal("run/series.csv: has no rows")
  })
}

test "a damaged mask or background is named, and no timeline is printed" with scenarios {
  name = each("mask.tif", "empty.tif")
  with_cooling_run(() => {
    zeros = List.filled(tilted_rig.width * tilted_rig.height, 0)
    tilted_rig.write_image("mask.tif", zeros)
    expect run_cooling("--mask mask.tif").exit_code == 0
    write_file(name, tiff_writer.write(tilted_rig.width, zeros)[..5000])
    expect run_cooling("--mask mask.tif") == refusal("{name}: is cut short")
    write_file(name, tiff_writer.write(tilted_rig.height, zeros))
    expect run_cooling("--mask mask.tif")
      == refusal("{name}: is 4 by 400 pixels, but the first image is 400 by 4")
  })
}

test "an overflow far from any ring is refused" with scenarios {
  with_cooling_run(() => {
    var pixels = List.filled(tilted_rig.width * tilted_rig.height, F32(0))
    expect 1.0 < tilted_rig.q(20) < 1.1
    pixels[20] = F32.max_value()
    tilted_rig.write_float_image("run/bright.tif", pixels)
    write_series("0.tif,0,5\nbright.tif,1,0.5\n1.tif,2,5")
    expect run_cooling() == refusal("run/bright.tif: has a pixel that's too bright to correct")
  })
}

test "a variance that overflows is refused where only the mean is needed" with scenarios {
  with_program(() => {
    placement = Geometry {
      wavelength_angstrom: 1.033,
      distance_mm: 150.0,
      pixel_size_mm: 0.172,
      beam_x_pixels: 10.3,
      beam_y_pixels: 5.8,
      tilt_degrees: 8.0,
      tilt_direction_degrees: 60.0,
    }

    // Every bin is under the ring's floor, so none is left out.
    axis = Axis { q_min: 1.3, q_max: 1.7, bins: 200 }
    setup = Setup { geometry: placement, profile: axis, search: butter.search }
    rig = Rig { setup, width: 300, height: 300 }
    rig.write_run("form,d_angstrom,role\nII,4.24,main\n", [])
    write_series("hot.tif,0,0.001")
    var pixels = List.filled(rig.width * rig.height, F32(5))
    pixels[220] = 1e34
    rig.write_float_image("run/hot.tif", pixels)

    refused = refusal("run/hot.tif: has a pixel that's too bright to correct")
    expect run_command("profile run/hot.tif --setup setup.json --exposure 0.001") == refused
    expect run_timeline() == refused
  })
}

test "only a fit refuses a ring with no area" with scenarios {
  with_program(() => {
    references = unequal.replace("V,3.67,optional,5,", "V,3.67,optional,,")
    long_rig.write_run(references, [pure("V")])
    expect run_timeline("--fit")
      == refusal("rings.csv: area: is empty, but must be a number, on line 15")
    expect run_timeline().exit_code == 0
  })
}

test "--ignore needs --fit, and a name that's in the references" with scenarios {
  with_program(() => {
    long_rig.write_run(Widths.unequal.csv(cocoa.forms_and_sugar), [pure("V")])
    expect run_timeline("--fit --ignore sugar --ignore suger")
      == refusal("rings.csv: has no form named suger, which was given to --ignore")
    result = run_timeline("--ignore sugar")
    expect result.exit_code == 2
      and result.stdout == ""
      and result.stderr.contains("--ignore needs --fit")
  })
}

test "--bridge needs a whole number, 1 or more" with scenarios {
  with_program(() => {
    long_rig.write_run(narrow, [pure("V")])
    result = run_timeline("--bridge {each("0", "1.5", "-1", "two", "")}")
    expect result.exit_code == 2 and result.stdout == "" and result.stderr.contains("--bridge")
  })
}
