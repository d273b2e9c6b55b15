# cocoa-rings
Corrects X-ray ring images of cooling cocoa butter, and follows which crystal forms appear and
disappear. To build it and try it on a simulated run:

    stet build -o tmp/cocoa-rings
    python3 demo/simulate.py tmp/run
    tmp/cocoa-rings timeline tmp/run --setup demo/setup.json --rings demo/rings.csv \
      --background tmp/run/empty.tif --background-exposure 20

```
time (s)  °C  forms   share                        changes
       0  45  -
     120  28  -
     240  19  II     100.0%  ####################  II appeared
     360  16  II      75.0%  ###############       IV appeared
              IV      25.0%  #####
     600  18  II      27.7%  ######
              IV      72.3%  ##############
     900  22  IV      80.2%  ################      II disappeared, V appeared
              V       19.8%  ####
    1500  24  IV      29.9%  ######
              V       70.1%  ##############
    2400  24  V      100.0%  ####################  IV disappeared
```

`--csv` prints the timeline as CSV, with each strength and its noise. `--mask IMAGE` leaves out the
pixels that aren't 0 in that image. To see one image's profile, as when you choose `ring_width`:

    tmp/cocoa-rings profile tmp/run/2400.tif --exposure 0.5 --setup demo/setup.json

## What you supply
**Images** are uncompressed grayscale TIFF, of type uint16, uint32, int32 or float32, in photon counts.

**series.csv** is in the images' folder, and lists them in order. Its columns are `image`, `time_s`,
`exposure_s` and, if you like, `temperature_c`.

**The reference rings** have the columns `form`, `d_angstrom` and `role`. Each form has one `main`
ring, which is required and gives its strength. Its others are `required` or `optional`.
demo/rings.csv has commonly quoted spacings for forms I to VI. Check them against your own standards.

**The setup** is JSON, as in demo/setup.json. Positions and widths are in q = 4π sin(θ) / λ = 2π / d,
in 1/Å, and a width is the full width at half height.

| Part | Field | Meaning |
|-|-|-|
| `geometry` | `wavelength_angstrom`, `pixel_size_mm` | Pixels are square |
| | `distance_mm` | From the sample to the detector, along the beam |
| | `beam_x_pixels`, `beam_y_pixels` | Where the beam hits. The file's first pixel has its center at 0.5, 0.5 |
| | `tilt_degrees` | How far the detector leans. 0 by default |
| | `tilt_direction_degrees` | The side that leans away from the sample: 0 (the default) is +x, and 90 is +y |
| `profile` | `q_min`, `q_max`, `bins` | A ring has to span at least 3 bins, and about 10 is best |
| `search` | `ring_width` | How wide your rings are |
| | `ring_tolerance` | How far a ring may be from its reference. Half of `ring_width` by default |
| | `signal_to_noise` | How many standard errors a ring must stand above. 5 by default |
| | `halo_width` | Anything at least this wide is melt, and not a ring. 0.25 by default |

## Reading the timeline
- A form's **strength** is the area of its main ring, estimated from the ring's top as if it were a
  Gaussian of `ring_width`. A wider ring reads low, and so does one close beside another. Its **share**
  is of all the strengths in that image, and isn't a share by mass.
- **II/III** means any or all of those forms. One's main ring overlaps a ring of the other, so they
  have one strength between them.
- **Unmeasured** means that a required ring is out of range, or by a bin with no pixels. The form may
  or may not be there. If every form is unmeasured, check the geometry, or use fewer bins.
- A weak ring within two widths of a strong one can be missed, and too large a `ring_width` lets a
  form match another's rings.

## Speed
The timeline of an hour's run, which is 3,600 int32 images of 1475 by 1679 pixels, takes about 1.7
seconds and 18 MB on four cores with AVX-512, from the file cache. To time it:

    python3 bench/cooling_run.py tmp/hour
    time tmp/cocoa-rings timeline tmp/hour --setup tmp/hour/setup.json --rings demo/rings.csv \
      --mask tmp/hour/mask.tif --background tmp/hour/empty.tif --background-exposure 20

The pixels are sorted by bin once for a series (src/bands.stet), and each bin is added up 16 pixels
at a time (src/tally.stet). A timeline works out only the bins that can affect it (src/scope.stet).
Float images usually take about twice as long, because any of their pixels could be too bright to
correct, and so all have to be read.

## What's proved
- An angle in range gets a bin, and one out of range gets none.
- The few pixels that are left over from a bin's vectors are each added once to the bin that they're
  given, and to no other, unless they're flagged. For the rest, that's only tested.
- The formula that the vector loop uses for a corrected intensity is within a millionth of the plain
  one in F64, measured against the corrected sample and background together. That's for counts from 0
  to 10¹⁰ and solid-angle weights from 10⁻³ to 10⁶, as they are after rounding to F32.
- A ring is only seen if its measured strength is above `signal_to_noise` times its measured noise,
  within the tolerance of its reference. A form is named exactly when all its required rings are seen.
- Each named form is in exactly one group, and no other form is in any. Two named forms that are
  judged to overlap are in the same group.
- No file can make the TIFF reader panic.

## What's only tested
- Each pixel's angle, bin and weight, the mask, sorting the pixels by bin, the vector loop that adds
  them up, and each bin's count and mean are compared with plain versions (src/plain.tests and
  src/in_order.tests) on generated detectors. test/large.py compares the built program with another,
  at full size.
- That the bins which a timeline leaves out don't change it, or hide a pixel that's too bright.
- Measuring a ring's strength and noise, which is also compared with src/plain_peaks.tests, and that
  the melt's halo, noise and hot pixels aren't rings.
- Judging which rings overlap, keeping other forms apart, and counting a shared ring once.
- Reading the files, and the timeline's events and layout.

All the test images are simulated. None came from a real detector. Outside the TIFF reader, indexes
and sizes that aren't proved are checked at run time.
