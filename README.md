# cocoa-rings
Corrects X-ray ring images of cooling cocoa butter, and follows which crystal forms appear and
disappear. To build it and try it on a simulated run:

    stet build -o tmp/cocoa-rings
    python3 demo/simulate.py tmp/run
    tmp/cocoa-rings timeline tmp/run --setup demo/setup.json --rings demo/rings.csv \
      --background tmp/run/empty.tif --background-exposure 20

```
time (s)  °C  forms   share                        changes
       0  45  -
     120  28  -
     240  19  II     100.0%  ####################  II appeared
     360  16  II      75.0%  ###############       IV appeared
              IV      25.0%  #####
     600  18  II      27.7%  ######
              IV      72.3%  ##############
     900  22  IV      80.2%  ################      II disappeared, V appeared
              V       19.8%  ####
    1500  24  IV      29.9%  ######
              V       70.1%  ##############
    2400  24  V      100.0%  ####################  IV disappeared
```

`--csv` prints the timeline as CSV, with each strength and its noise. `--mask IMAGE` leaves out the
pixels that aren't 0 in that image. To see one image's profile, as when you choose `ring_width`:

    tmp/cocoa-rings profile tmp/run/2400.tif --exposure 0.5 --setup demo/setup.json

## Bridging short gaps
A form that grows slowly through the noise comes and goes in the timeline. With `--bridge N`, where N is a
whole number from 1 up, it doesn't disappear for a gap of N images or fewer. That works for the table and the
CSV, with or without `--fit`. With `--bridge 1`:

```
time (s)  °C  forms   share                        changes
       0      -
      10      V      100.0%  ####################  V appeared
      20      -
      30      V      100.0%  ####################
      40      -                                    V disappeared
      50      -
      60      V      100.0%  ####################  V appeared
```

A form's **gap** is the images that don't name it, from straight after one that does until it's named again
or the series ends. Their times don't matter. Each form goes by itself, and one in a group such as II/III
counts as named.
- If the form is named again after a gap of N images or fewer, it neither disappears nor appears again. It
  still isn't listed in the gap, and has no share there. Only "appeared" and "disappeared" ever change.
- With a longer gap, it disappears at the gap's first image, and appears where it's next named.
- If the gap runs to the end of the series, however short it is, the form disappears at its first image.
- Images in which the form is hidden or unmeasured count toward the gap, but it never disappears in one. It
  does so in the gap's first other image, and if there's none, it neither disappears nor appears again.

## Fitting whole patterns
`--fit` explains each image as some amount of each form's whole pattern. Use it for bloom, for rings of
different widths, and for chocolate. Here V turns to VI over four weeks:

    python3 demo/simulate.py tmp/bloom --bloom
    tmp/cocoa-rings timeline tmp/bloom --fit --setup demo/setup.json --rings demo/rings.csv \
      --background tmp/bloom/empty.tif --background-exposure 20

```
time (s)  °C  forms   share                        changes
       0  28  V      100.0%  ####################  V appeared
  604800  28  V       95.0%  ###################   VI appeared
              VI       5.0%  #
 1209600  28  V       70.9%  ##############
              VI      29.1%  ######
 1814400  28  V       30.0%  ######
              VI      70.0%  ##############
 2419200  28  VI     100.0%  ####################  V disappeared
```

For chocolate, add sugar's rings to the references and pass `--ignore sugar`, which may be repeated with
other names. That pattern is fitted like any other, but is never shown and has no part in the shares.

## What you supply
**Images** are uncompressed grayscale TIFF, of type uint16, uint32, int32 or float32, in photon counts.

**The background** is subtracted in full, but an image may have anywhere from 0.5 to 1.1 times what the
exposures give, since the sample absorbs some of the beam. So a ring is only seen if it would also stand
above the noise with 0.5 and with 1.1 times the background subtracted. Profiles and strengths don't allow
for that. Outside that range, the holder's rings can pass for a form. To bring a sample into it, divide
`--background-exposure` by a rough transmission.

**series.csv** is in the images' folder, and lists them in order. Its columns are `image`, `time_s`,
`exposure_s` and, if you like, `temperature_c`.

**The reference rings** have the columns `form`, `d_angstrom` and `role`. Each form has one `main`
ring, which is required and gives its strength. Its others are `required` or `optional`.
demo/rings.csv has commonly quoted spacings for forms I to VI. Check them against your own standards.
Only `--fit` reads two more columns. `area` is the ring's area, on any scale within its form. `width` is
optional, is `ring_width` where it's blank, and must be from 3 bins to half of `halo_width`.

**The setup** is JSON, as in demo/setup.json. Positions and widths are in q = 4π sin(θ) / λ = 2π / d,
in 1/Å, and a width is the full width at half height.

| Part | Field | Meaning |
|-|-|-|
| `geometry` | `wavelength_angstrom`, `pixel_size_mm` | Pixels are square |
| | `distance_mm` | From the sample to the detector, along the beam |
| | `beam_x_pixels`, `beam_y_pixels` | Where the beam hits. The file's first pixel has its center at 0.5, 0.5 |
| | `tilt_degrees` | How far the detector leans. 0 by default |
| | `tilt_direction_degrees` | The side that leans away from the sample: 0 (the default) is +x, and 90 is +y |
| `profile` | `q_min`, `q_max`, `bins` | A ring has to span at least 3 bins, and about 10 is best |
| `search` | `ring_width` | How wide your rings are |
| | `ring_tolerance` | How far a ring may be from its reference. Half of `ring_width` by default |
| | `signal_to_noise` | How many standard errors a ring must stand above. 5 by default |
| | `halo_width` | A Gaussian at least this wide is melt, and not a ring. 0.25 by default. For a Lorentzian halo, give at most 0.8 of its width |

## Reading the timeline
This is without `--fit`. The next section says what that changes.
- A form's **strength** is the area of its main ring, estimated from the ring's top as if it were a
  Gaussian of `ring_width`. A ring that's twice as wide reads as a sixth of its area, and one that's
  faint or close beside another reads low too. Its **share** is of all the strengths in that image, and
  isn't a share by mass.
- **II/III** means any or all of those forms. One's main ring overlaps a ring of the other, so they
  have one strength between them.
- **Hidden** means that a form may be there, with a ring covered by a named form's. Going by the
  references, and counting every ring of the named forms, optional ones too:
  - one of its required rings is seen, more than twice `ring_tolerance` from all of theirs, and
  - each of its required rings that's missing is at most two `ring_width`s from one of theirs.

  It isn't named, and neither appears nor disappears there. The shares leave it out, so "II 100%, I
  hidden" may be 40% form I. A form with one ring, such as II, can never be shown as hidden.
- **Unmeasured** means that a required ring is out of range, is by a bin with fewer than two pixels, or
  isn't seen where a stray pixel, such as a cosmic ray, swamps the noise. The form may or may not be
  there, and neither appears nor disappears. If every form is unmeasured, check the geometry, or use
  fewer bins.
  - A stray **swamps** the noise by which a ring is judged if it makes that more than 3 times the usual.
    That's what it would be if no bin's pixels scattered more than counting, the profile's slope or the
    bins on either side explain. The pixel stays in its bin, so mask one that's in every image or in
    the background. One or two that are over four widths from every listed ring change nothing.
- An image is **dark** if it has no counts in range, or under **a quarter** of those that the background gives
  for its exposure, as when the beam is lost. With or without `--fit`, every form is unmeasured there and nothing
  is unexplained, just as if all its pixels were flagged. The background's hot pixels don't count toward that,
  and a blank with half the background isn't dark.
- Too large a `ring_width` lets a form match another's rings.
- **Disappeared** means that a required ring is no longer seen, and the form may still be there.
  `--bridge` leaves that word out for a short gap. A ring can be missed:
  - within two widths of a stronger one, which needn't be much stronger within one width. The form is
    only shown as hidden if it has another ring in the clear, and the stronger ring's form is named.
  - on a ring of the holder's, or within two widths of one. If the image has just the background that
    the exposures give, it needs about a tenth of that ring's strength on it, and a quarter beside it.
    With half the background, it needs about 0.6 on it. A ring that's sharper than `ring_width` counts
    for more than its area.
  - by a stray pixel that's too small to swamp the noise, if the ring is under about 25 standard errors,
    or by two like strays in neighboring bins, which pass for an uneven ring.
  - if it's under about 1% of the intensity beneath it, counting half of the background, with the demo's
    widths, at any exposure.
  - if it rises less than the allowance for pixels that are off their bin's center. That isn't negligible
    on an ordinary detector: on one of 300 by 300 pixels, 3% of form V beside form II would be named
    without it, and is missed with it. It's about what the slope beneath the ring rises in one bin, where
    the detector is only a few pixels across, or the image flags much of it and `--mask` doesn't.

## Reading a fit
The amounts are never negative. They're fitted together with anything as smooth as the melt, 0.5 to 1.1
times the background, and one shift in q for all the rings, of up to `ring_tolerance`. On top of that,
each spacing may be 0.005 Å off, so two decimals will do, however sharp the rings are.
- A ring is **seen** if it stands above the noise once the melt, the holder and the patterns outside its
  group are taken away. It needs no summit. A main ring isn't seen if the other patterns could take its
  form's place, or if it's under 1% of the melt's top, plus half of (`width` / `halo_width`)². That's 1.3%
  for a width of 0.02 and 4% for 0.06, and keeps the top of a Lorentzian halo from passing for a ring.
- A **strength** is still the main ring's area. Its **noise** goes by how much worse the fit is without
  the form, so it allows for overlap, and for the allowance below where that applies. It doesn't cover a
  holder's ring of the very same place and width, which can move a one-ring form's strength by up to 0.6
  of its own.
- **V/twin** means forms that the fit can't tell apart within the noise, and they have one strength. If
  one of them doesn't show all its required rings, none is named.
- **Hidden** and **unmeasured** keep their rules, going by each ring's own width, or for a covered ring by
  the wider of the two. An ignored pattern covers rings where it would have been named, and a form that
  can't be told from it is hidden. A stray pixel's bin counts for little, so a ring is often still seen.
  One or two that are over four widths from every listed ring change nothing.
- **Unexplained rings** means that one more Gaussian ring, or less of a listed one, would improve the fit
  by over **10 standard errors**, even with the whole of the allowance below. For this, no bin is
  taken to be more exact than about 0.5%, with the demo's bins. In the CSV, it's a row with status
  `unexplained`. Up to nine such rings are fitted too, and the forms are then reported as usual, with that
  least noise. An unlisted ring that overlaps a listed one can still pass for it, or cost its form its name.
  With wide rings, a listed ring that's lacking can go unnoticed too.

**The allowance for inexact references.** Each spacing is given a standard error of **0.0025 Å**, and each
area and width one of up to **5%**. Those count as noise. An image gets only as much as makes it likeliest,
so true references cost little: the spacings' error or none, and 0, 1.5% or 5%. A short exposure can't show
that references are off, so there are two margins as well. A ring within a width of another fitted form's
needs 1.5 times `signal_to_noise`, and a ring needs a fifth of the area that its form's strength gives it.

A ring is **sharp** if 0.005 Å is over a fifth of its width, as it is at 3.7 Å for a width under 0.011, and at
2.35 Å under 0.028. Such a ring is first moved to where the image has it, within that much of its reference.

**Bloom.** VI isn't named if the image could be V without it, with each spacing up to **0.005 Å** off, and each
area and width up to **a tenth** off, in an ignored pattern too. That goes by the names `V` and `VI`, so call them
that in the references. Real bloom then reads as V alone until there's enough of it. The last table in this
section has the shares.

This is what simulated images gave, with every spacing up to 0.005 Å off, and most often the whole of that.
In a good exposure here, a main ring of width 0.02 was at least 350 standard errors. The demo's are over
that. A long one had 100 times the counts. The figures for mixtures leave out V with too little VI to name.

| With true areas and widths | Rings 0.02 wide | Rings up to 0.06 wide |
|-|-|-|
| A false form beside a pure or ignored one | None | None |
| Two forms' shares, from 25:75 to 75:25, in a good exposure | Within 3 points | Within 9 points |
| The same, in a long one | Within 1 point | Within 6 points, or 4 at width 0.05 |
| How often such a mixture lost a name, in a good exposure | Never | 5% at width 0.05, and 19% at 0.06 |
| The same, in a long one | Never | 0.2% at width 0.06 |

| With areas and widths up to a tenth off too | Rings 0.02 wide | Rings up to 0.06 wide |
|-|-|-|
| VI in pure V, with the errors that are most like it | None | None, in 20,000 images of all widths |
| The largest false form | 20% of II, beside III | 23% of II, beside I |
| Unexplained rings | None | None |

With wide rings those errors can look just like 40% of VI, so noise could still carry a rare weak image
over the limit. For the same reason, V can lose its name beside as much VI. There's also an occasional false
"hidden". Beside an ignored pattern, even a small false form would read as 100%.

| The share of VI from which at least 97 in 100 images name it | Rings 0.02 wide | Rings 0.05 wide |
|-|-|-|
| With true references, in a good exposure | 10% | 50% |
| The same, in a long one | 5% | 30% |
| Beside sugar that's as strong as the butter, in a good exposure | 20% | 90% |
| The same, in a long one | 10% | 80% |
| With spacings, areas and widths all off, in a good or long exposure | 30% | 60% |
| The same, beside that sugar | 50% | 90% |

**A spacing that's further off** is at first absorbed too. At 0.0075 Å no false form was named, and at
0.01 Å only up to 8% of V, beside wide VI. At 0.02 Å, up to one pure image in nine had a false form, which
could be false bloom or take the whole share. Only a third of all the images had "unexplained rings" if the
rings were 0.02 wide, and one in 25 if they were 0.05 wide. So don't rely on that to find a wrong spacing.

## Known limits
- A stray count can keep an image with no beam from being dark, as when there's no background.
- With `--fit` and a wide tolerance, a form whose second ring is flagged or out of range is often absent, and
  not unmeasured.
- With `--fit`, wide V beside sugar can be lost with no warning, if the references are a little off.
- With `--fit`, rings with Lorentzian tails can give 2% of a false form. A long list of references is slow on
  unlisted rings.
- Without `--fit`, V can be lost with no warning if its rings are arcs, 0.05 wide, under a spot, or near the edge
  of the tolerance.
- A `ring_width` of exactly 3 bins can be refused.
- The top of a Lorentzian halo that's under 1.2 times `halo_width` passes for a ring in a long exposure.

## Speed
The timeline of an hour's run, which is 3,600 int32 images of 1475 by 1679 pixels, takes about 1.8
seconds and 18 MB on four cores with AVX-512, from the file cache. To time it:

    python3 bench/cooling_run.py tmp/hour
    time tmp/cocoa-rings timeline tmp/hour --setup tmp/hour/setup.json --rings demo/rings.csv \
      --mask tmp/hour/mask.tif --background tmp/hour/empty.tif --background-exposure 20

The pixels are sorted by bin once for a series (src/bands.stet), and each bin is added up 16 pixels
at a time (src/tally.stet). A timeline works out only the bins that can affect it (src/scope.stet).
Float images usually take about twice as long, because any of their pixels could be too bright to
correct, and so all have to be read. An image is also read whole if the bins near its rings have too few counts
to show that it isn't dark.

The `profile` command works out every bin. So does `--fit`, with which that run takes about 33 seconds and 45 MB. With rounded spacings
and sugar ignored, it's 43 seconds. Unexplained rings take longer: with V left out of the references, it's
75 seconds. An image that shows VI, or whose rings are sharp, can take half as long again.

## What's proved
The numbers are those of the rules in NOTES.md. The claims are beside the code, with most of their
definitions in src/specs and their lemmas in src/proofs. They're about runs that don't panic.

Each step below is proved by itself, and takes the step before it on trust. Joining them up for a series
(src/series.stet), working out the shares and printing are only tested. So is **the size of the noise**, on
which every "above the noise" depends. Nothing proves that a named form is really in the sample, or that an
absent one isn't.

**Pixels (1).** Every unmasked pixel in range is counted once in its own bin, unless it's flagged, and
no other pixel is counted. That covers the mask, the sorting of the pixels and the vector loop. A bin that
a timeline leaves out gets no pixels.
- The proof starts from the pixels as they're read. Reading them from a file, and decoding the mask
  and the background, are only tested. So are the formulas for a pixel's angle and weight, which bin an
  angle in range gets, and which values are flags.

**Intensities (4).** A bin's mean is the F64 sum of those pixels' corrected intensities, divided by
their count. Each is corrected with its own count, background and weight. It differs from the plain formula
in F64 by at most a millionth of the corrected sample and background together.
- The bound is for counts from −10²⁰ to 10²⁰ and solid-angle weights from 10⁻³ to 10⁶, and allows 10⁻²⁰
  more for underflow. It includes rounding those and the exposures to F32, except with a negative count,
  where that's only tested.
- The rounding of the sum, how much background a bin had and its uncorrected counts are only tested.

**Rings, without `--fit` (2).** A form is named exactly when all its required rings are seen. It's hidden
exactly when one is missing and the two conditions in "Reading the timeline" hold.

A ring is seen exactly when some place within the tolerance of its reference passes all of these. The
strongest such place is taken.
1. It has enough pixels all around it, and is a summit.
2. Its strength is above `signal_to_noise` times its noise, plus the allowance for off-center pixels.
3. That's still so with 0.5 and with 1.1 times the background.

A ring that isn't seen is missing exactly when it's in range, and every place within the tolerance has
enough pixels and at most 3 times its usual noise. Otherwise it's unmeasured.
- That a strength is the ring's area is only tested. So are the q of each place, which bins set the floor
  beneath it, and how far off center their pixels are.

**Groups, without `--fit` (3).** Each named form is in exactly one group, and no other form is in any. Two
are in the same group exactly when a chain of overlapping named forms joins them. A group counts its members'
main rings and no others, and no two rings that are counted have a bin in common at their tops.
- Only named forms are grouped. One that's hidden, unmeasured or absent can lend its rings, and its strength,
  to another that's then reported alone. So 60% of I with 20% of V reads "I 75%, VI 25%, V hidden".
- A ring's top is half a `ring_width` wide. A ring that's much wider, and has two summits, can count as two.

**Verdicts with `--fit` (parts of 2, 3 and 11).** These start from what the fit measured.
- A form is named exactly when it isn't ignored and all its required rings are seen, and the same is true of
  each pattern that it can't be told from. A ring that's seen is above the noise, but one that's above the
  noise may still fail the other tests in "Reading a fit".
- Each named form is in one group. Two share a group exactly when they can't be told apart, and a group has
  one strength.
- An ignored pattern is never named, hidden or unmeasured, and is in no group. Another is hidden just as
  "Reading a fit" says.
- No fitted amount is negative.

All that the fit measures is only tested: each ring's area, what it has to clear, which patterns can't be
told apart, where a sharp ring is, whether VI could be V, and that the fit is the best one. So rules 9, 10
and 12 are only tested, as is that no ring's strength is counted twice. So is whether a form is unmeasured or
absent, when it goes unnamed only because one that it can't be told from does.

**Appearing and disappearing (8, 13, 14).** These start from each image's verdicts, with or without `--fit`.
- A form appears where it's named and wasn't present. It disappears where it's absent and was present, unless
  that gap is bridged. It does neither in an image in which it's hidden or unmeasured.
- A gap is bridged exactly when the form is named again after N images or fewer. A bridge can take "appeared"
  and "disappeared" out of a timeline, and changes nothing else in it.
- Each form appears and disappears by turns, and first appears in the first image that names it.

Reading N from the command line is only tested.

**The bins that a timeline leaves out (part of 7).** Without `--fit`, a timeline skips some bins, and for
others only finds how low they could be. Each form's verdict and main ring are still those that the whole
profile would give. No pixel that it leaves unchecked could be too bright to correct.
- That rests on three things that are only tested: the bins that are worked out match the whole profile's,
  no bin is lower than it was taken to be, and no pixel's weight is negative.
- That the bins which are read never pass a dark image for a lit one is only tested.

**Refusals (part of 6).** The output is printed in one piece, and only if the whole run has succeeded. A run
can't succeed once reading an image's pixels into a profile has failed. No file can make the TIFF reader panic.
- That a bad input is noticed and named is only tested. So is that a bad mask, background, table or image's
  name stops the run.

## What's only tested
- The parts that are listed above. Pixels, bins and rings are compared with plain versions
  (src/plain.tests, src/in_order.tests and src/plain_peaks.tests) on generated inputs, and timelines
  with whole profiles. test/large.py compares the built program with another, at full size.
- **The melt (5).** Its halo, its noise, a single faulty pixel and what's left of the holder aren't
  rings. That's tried on generated Gaussian melts and holders, on narrow detectors and with flagged
  pixels, with exposures of up to 10⁹ s, or 10⁷ s with a holder.
- **Stray pixels (15).** One doesn't make a clear ring go missing, and an image without one has no ring
  unmeasured, unless it's dark. That's tried on generated images, from a few photons to exposures of 10⁹ s.
  One or two that are far from every ring, in the image or the background, change no form and move no share
  by a point, with or without `--fit`.
- **Dark images (parts of 7 and 8).** A generated image has its form unmeasured just when a plain sum of its
  pixels says that it's dark, with or without `--fit`. That it then neither appears nor disappears is proved.
- **The fit (5, 9, 10).** Generated mixtures of any two forms get their shares within 2 points, with rings
  0.02 wide, 0.05 wide or unequal, unless wide V has under 35% of VI. Pure V a tenth off shows no VI, and no
  mixture a tenth off is unexplained. The melts above, and Lorentzian ones, have no form and nothing
  unexplained. A stray pixel or a masked ring doesn't hand a form to another, and a strong unlisted ring in
  the clear changes no form.
- **Rounded spacings (10, 12).** With each up to 0.005 Å off, a generated pure form is named alone, an
  ignored one shows no form, and two forms with rings 0.02 wide get their shares within 3 points. With areas
  and widths a tenth off too, pure V shows no VI, and only an unlisted ring is unexplained. A pure form's name,
  and what's unexplained, are also tried with rings from 0.001 to 0.02 wide, and spacings down to 2.35 Å.
- **False bloom (10).** A plain search finds the errors in V and sugar that are most like some share of VI, and
  that image doesn't name VI. Nor does one of V beside another form.
- **Wide bloom.** Equal parts of V and VI, with rings 0.05 wide and areas and widths a tenth off, are both
  named in at least 97 of 100 long exposures.
- Reading the tables and the setup, and the output's numbers and layout.

All the test images are simulated. None came from a real detector.

## What's checked at run time
- Outside the TIFF reader, the indexes and sizes that aren't proved.
- For each band, that the slot which pads its vectors is still flagged.
- As the setup is read, that a ring would give a probe a positive strength.
