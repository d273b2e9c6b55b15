// These tests run the real main on a simulated machine. This file has those of the `profile`
// command and the options that both commands share. The timeline's are in commands/.
import server/scenarios { run_command, write_file }
import ./commands/rigs { refusal }
import ./tiff_writer { Style }

// Runs the scene on a machine that has the program, and no files yet.
pub fn with_program(scene: fn()) { scenarios.run(main, autostart: false, scene) }

// The first pixel is on the beam, and the second is at 45 degrees, with a weight of √8.
const two_pixel_setup = `
  {
    "geometry": {
      "wavelength_angstrom": 1, "distance_mm": 100, "pixel_size_mm": 100,
      "beam_x_pixels": 0.5, "beam_y_pixels": 0.5
    },
    "profile": {"q_min": 0, "q_max": 6, "bins": 3},
    "search": {"ring_width": 6, "halo_width": 12}
  }
  `

fn with_two_pixels(scene: fn()) {
  with_program(() => {
    write_file("setup.json", two_pixel_setup)
    write_file("sample.tif", tiff_writer.write(2, [100, 16]))
    scene()
  })
}

const profile_command = "profile sample.tif --setup setup.json --exposure 2"

test "a profile, worked by hand" with scenarios {
  with_two_pixels(() => {
    expect run_command(profile_command).stdout.lines() == [
      "q,two_theta_degrees,pixels,intensity,noise",
      "1,9.128558,1,50,5",
      "3,27.623478,0,,",
      "5,46.892345,1,22.627417,5.656854",
    ]
  })
}

test "a mask and a background are applied" with scenarios {
  with_two_pixels(() => {
    write_file("mask.tif", tiff_writer.write(2, [0, 1]))
    write_file("empty.tif", tiff_writer.write(2, [176, 0]))
    options = "--mask mask.tif --background empty.tif --background-exposure 4"
    expect run_command("{profile_command} {options}").stdout.lines()[1..]
      == ["1,9.128558,1,6,6", "3,27.623478,0,,", "5,46.892345,0,,"]
  })
}

// The middle pixel is on the beam, and the corners are out of range.
const nine_pixel_setup = `
  {
    "geometry": {
      "wavelength_angstrom": 1, "distance_mm": 100, "pixel_size_mm": 75,
      "beam_x_pixels": 1.5, "beam_y_pixels": 1.5
    },
    "profile": {"q_min": 0, "q_max": 4.5, "bins": 3},
    "search": {"ring_width": 4.5, "halo_width": 9}
  }
  `

test "a bin has the mean of its pixels that are in range and 0 in the mask" with scenarios {
  with_program(() => {
    style = Style { pixel_type: :uint16 }
    write_file("setup.json", nine_pixel_setup)
    write_file("sample.tif", tiff_writer.write(3, [9, 24, 9, 120, 100, 120, 9, 24, 9], style))
    write_file("mask.tif", tiff_writer.write(3, [0, 0, 0, 1, 0, 7, 0, 0, 0], style))
    write_file("empty.tif", tiff_writer.write(3, [0, 32, 0, 0, 0, 0, 0, 32, 0], style))
    options = "--mask mask.tif --background empty.tif --background-exposure 4"
    expect run_command("{profile_command} {options}").stdout.lines()[1..]
      == ["0.75,6.8432465,1,50,5", "2.25,20.62878,0,,", "3.75,34.724922,2,7.8125,3.90625"]
  })
}

test "a dark image has a profile like any other" with scenarios {
  with_two_pixels(() => {
    write_file("sample.tif", tiff_writer.write(2, [0, 0]))
    expect run_command(profile_command).stdout.lines()[1] == "1,9.128558,1,0,0"
  })
}

test "a bad image is refused by name" with scenarios {
  with_two_pixels(() => {
    command = "{profile_command} --mask mask.tif"
    expect run_command(command) == refusal("mask.tif: no such file or folder")
    write_file("mask.tif", "not an image")
    expect run_command(command) == refusal("mask.tif: isn't a TIFF image")
    write_file("mask.tif", tiff_writer.write(1, [0, 0]))
    expect run_command(command)
      == refusal("mask.tif: is 1 by 2 pixels, but the first image is 2 by 1")
  })
}

test "a bad setup is refused, with the field that's wrong" with scenarios {
  (right, wrong, field) = each(
    (`"distance_mm": 100`, `"distance_mm": 0`, "distance_mm"),
    (`"distance_mm": 100`, `"distance_mm": 100, "tilt": 3`, "tilt"),
    (`"distance_mm": 100`, `"distance_mm": 100, "tilt_degrees": 90`, "tilt_degrees"),
    (`"q_min": 0`, `"q_min": 6`, "q_min"),
    (`"bins": 3`, `"bins": 65536`, "bins"),
    (`"bins": 3`, `"bins": 2`, "ring_width"),
    (`"halo_width": 12`, `"halo_width": 11`, "halo_width"),
  )

  with_two_pixels(() => {
    write_file("setup.json", two_pixel_setup.replace(right, wrong))
    result = run_command(profile_command)
    expect result.exit_code == 1 and result.stdout == ""
    expect result.stderr.starts_with("cocoa-rings: setup.json: ") and result.stderr.contains(field)
  })
}

test "a background needs its exposure" with scenarios {
  with_two_pixels(() => {
    result = run_command("{profile_command} --background sample.tif")
    expect result.exit_code == 2 and result.stderr.contains("go together")
  })
}
