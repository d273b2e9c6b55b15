# cocoa-rings
Cocoa butter can set in six crystal forms, which are numbered I to VI, and each scatters X-rays into its own
pattern of rings. This command is for researchers who take a series of detector images as butter or chocolate
cools or ages. It corrects each image, finds which forms are in it, and prints a timeline of their shares that
says when each form appears and disappears.

## Following a cooling run
From the top of the project, these commands build the program, simulate a run, and print its timeline. The
simulation needs Python 3.

    stet build -o tmp/cocoa-rings
    python3 demo/simulate.py tmp/run
    tmp/cocoa-rings timeline tmp/run --setup demo/setup.json --rings demo/rings.csv \
      --background tmp/run/empty.tif --background-exposure 20

```
time (s)  °C  forms   share                        changes
       0  45  -
     120  28  -
     240  19  II     100.0%  ####################  II appeared
     360  16  II      75.0%  ###############       IV appeared
              IV      25.0%  #####
     600  18  II      27.7%  ######
              IV      72.3%  ##############
     900  22  IV      80.2%  ################      II disappeared, V appeared
              V       19.8%  ####
    1500  24  IV      29.9%  ######
              V       70.1%  ##############
    2400  24  V      100.0%  ####################  IV disappeared
```

Each image is listed with its forms, or with a dash if none is named, as in the melt. A form is named when all
its required rings stand above the noise. Its share goes by the area of its main ring, and isn't a share by mass.

For a run of your own, you need three things, and "What you supply" describes each.
- A folder has the TIFF images, and a file named series.csv that gives their times and exposures.
- `--setup` names a JSON file with the instrument's geometry, like demo/setup.json.
- `--rings` names a CSV file with each form's reference rings, like demo/rings.csv.

If you have an image of the empty sample holder, give it as the background, as the example does. Add
`--mask IMAGE` to leave out the pixels that aren't 0 in that image, or `--csv` to get the timeline as CSV. If a
faint form comes and goes, `--bridge N` keeps it from disappearing for a gap of up to N images.

The program gathers each image into a profile of intensity against scattering angle. It helps to look at one when
you choose the setup's `ring_width`, and the `profile` command prints it as CSV:

    tmp/cocoa-rings profile tmp/run/2400.tif --exposure 0.5 --setup demo/setup.json

## When to choose `--fit`
By default, the program looks for each ring by itself. That's fast, needs only the rings' spacings, and suits
plain butter whose rings are narrow, all about as wide, and clear of each other.

With `--fit`, it explains each image as some amount of each form's whole pattern. That needs each reference ring's
area too, and takes about twenty times as long. Choose it in any of these cases:
- You need to tell apart forms whose rings overlap. The usual case is bloom, in which V turns to VI.
- Your rings are wide, or their widths differ.
- The sample is chocolate. Add sugar's rings to the references, and pass `--ignore sugar`.

Here V turns to VI over four weeks:

    python3 demo/simulate.py tmp/bloom --bloom
    tmp/cocoa-rings timeline tmp/bloom --fit --setup demo/setup.json --rings demo/rings.csv \
      --background tmp/bloom/empty.tif --background-exposure 20

```
time (s)  °C  forms   share                        changes
       0  28  V      100.0%  ####################  V appeared
  604800  28  V       95.0%  ###################   VI appeared
              VI       5.0%  #
 1209600  28  V       70.9%  ##############
              VI      29.1%  ######
 1814400  28  V       30.0%  ######
              VI      70.0%  ##############
 2419200  28  VI     100.0%  ####################  V disappeared
```

## What is proved, and what is only tested
The compiler proves these things for every input, in any run that doesn't panic:
- Every unmasked pixel in range is counted once, in its own bin, unless the detector flagged it.
- For realistic counts, a pixel's corrected intensity matches the plain formula to a millionth of its sample and
  background together.
- A form is named only if all its required rings are measured as being above the noise.
- Named forms that are found to be inseparable are reported together.
- Each form appears and disappears by turns, and does neither in an image in which it's hidden or unmeasured.
- A timeline is printed only if the whole run has succeeded.

Each step is proved by itself, and takes the one before it on trust. The rest is checked by tests alone:
- Reading the files, joining the steps up, working out the shares and printing are only tested.
- So are the formula for a pixel's angle, and **the size of the noise**, on which every "above the noise" depends.
- So is all that `--fit` measures, including the rule that keeps pure V from being read as bloom.
- So is the program's handling of the melt, stray pixels and a lost beam.

Nothing proves that a named form is really in the sample, or that an absent one isn't. All the test images are
simulated, and none came from a real detector. Read "Known limits" before you rely on a result.

The rest of this page is the fine print.

## What you supply
**Images** are uncompressed grayscale TIFF, of type uint16, uint32, int32 or float32, in photon counts. A pixel
is **flagged** if it's negative in int32, the largest value in uint16 or uint32, or not finite in float32, and it
then counts as masked. One that's flagged in the mask or the background is left out of every image.

**series.csv** is in the images' folder, and lists them in order. Its columns are `image`, `time_s`,
`exposure_s` and, if you like, `temperature_c`.

**The background** is subtracted in full, but an image may have anywhere from 0.5 to 1.1 times what the
exposures give, since the sample absorbs some of the beam. So a ring is only seen if it would also stand
above the noise with 0.5 and with 1.1 times the background subtracted. Profiles and strengths don't allow
for that. To bring a sample into that range, divide `--background-exposure` by a rough transmission.

**The reference rings** have the columns `form`, `d_angstrom` and `role`. Each form has one `main`
ring, which is required and gives its strength. Its others are `required` or `optional`.
demo/rings.csv has commonly quoted spacings for forms I to VI. Check them against your own standards.

Only `--fit` reads two more columns. `area` is the ring's area, on any scale within its form. `width` is
optional, is `ring_width` where it's blank, and must be from 3 bins to half of `halo_width`. Call forms V and VI
by just those names, since the rule on bloom goes by them alone.

**The setup** is JSON, as in demo/setup.json. Positions and widths are in q = 4π sin(θ) / λ = 2π / d,
in 1/Å, and a width is the full width at half height.

| Part | Field | Meaning |
|-|-|-|
| `geometry` | `wavelength_angstrom`, `pixel_size_mm` | Pixels are square |
| | `distance_mm` | From the sample to the detector, along the beam |
| | `beam_x_pixels`, `beam_y_pixels` | Where the beam hits. The file's first pixel has its center at 0.5, 0.5 |
| | `tilt_degrees` | How far the detector leans. 0 by default |
| | `tilt_direction_degrees` | The side that leans away from the sample: 0 (the default) is +x, and 90 is +y |
| `profile` | `q_min`, `q_max`, `bins` | A ring has to span at least 3 bins, and about 10 is best |
| `search` | `ring_width` | How wide your rings are |
| | `ring_tolerance` | How far a ring may be from its reference. Half of `ring_width` by default |
| | `signal_to_noise` | How many standard errors a ring must stand above. 5 by default |
| | `halo_width` | A Gaussian at least this wide is melt, and not a ring. 0.25 by default. For a Lorentzian halo, give at most 0.8 of its width |

The exit code is 1 for a bad input, which is refused by name, or for lost output. It's 2 for a bad command line,
such as one that has `--ignore` without `--fit`.

## Reading a timeline
This section describes a timeline without `--fit`, and "Reading a fit" says what that option changes.

A form's **strength** is the area of its main ring, estimated from the ring's top as if it were a Gaussian of
`ring_width`. Its **share** is its part of all the strengths in that image.

A group such as **II/III** means any or all of those forms. One's main ring overlaps a ring of the other, so they
have one strength between them.

A form has **disappeared** when a required ring is no longer seen. It may still be there, and "Known limits" says
how a ring can be missed.

A form is **hidden** when it may be there, with a ring covered by a named form's. It isn't named, and neither
appears nor disappears in that image. Both of these have to hold, going by the references, and counting every ring
of the named forms, even the optional ones:
- One of its required rings is seen, more than twice `ring_tolerance` from all of theirs.
- Each of its required rings that's missing is at most two `ring_width`s from one of theirs.

A form is **unmeasured** when no required ring is missing, but one is out of range, is by a bin with fewer than
two pixels, or isn't seen where a stray swamps the noise. The form may or may not be there, and neither appears nor
disappears. If every form is unmeasured, check the geometry, or use fewer bins.

A **stray** is a hot or faulty pixel, such as one that a cosmic ray has hit. It **swamps** the noise by which a
ring is judged if it makes that more than 3 times the usual. The usual noise is what there would be if no bin's
pixels scattered more than counting, the profile's slope or the bins on either side explain. A stray stays in its
bin, so mask one that's in every image or in the background. One or two that are over four widths from every listed
ring change nothing.

An image is **dark** if it has no counts in range, or under a quarter of those that the background gives for its
exposure, as when the beam is lost. With or without `--fit`, every form is unmeasured there and nothing is
unexplained, just as if all its pixels were flagged. The background's hot pixels don't count toward that quarter,
and a blank with half the background isn't dark.

With `--csv`, each row has a `status`. It's `appeared`, `disappeared`, `hidden` or `unmeasured` for a form, and
`none` for an image with no named form. It's `present` for each named form or group, and that row has the share,
the strength and its noise.

## Bridging short gaps
A form that grows slowly through the noise comes and goes in the timeline. With `--bridge N`, where N is a
whole number from 1 up, it doesn't disappear for a gap of N images or fewer. That works for the table and the
CSV, with or without `--fit`. This timeline has `--bridge 1`:

```
time (s)  °C  forms   share                        changes
       0      -
      10      V      100.0%  ####################  V appeared
      20      -
      30      V      100.0%  ####################
      40      -                                    V disappeared
      50      -
      60      V      100.0%  ####################  V appeared
```

A form's **gap** is the images that don't name it, from straight after one that does until it's named again
or the series ends. Their times don't matter. Each form goes by itself, and one in a group such as II/III
counts as named.
- If the form is named again after a gap of N images or fewer, it neither disappears nor appears again. It
  still isn't listed in the gap, and has no share there. Only "appeared" and "disappeared" ever change.
- With a longer gap, it disappears at the gap's first image, and appears where it's next named.
- If the gap runs to the end of the series, however short it is, the form disappears at its first image.
- Images in which the form is hidden or unmeasured count toward the gap, but it never disappears in one. It
  does so in the gap's first other image, and if there's none, it neither disappears nor appears again.

## Reading a fit
A fit finds an amount of each pattern, which is never negative. The amounts are fitted together with anything as
smooth as the melt, 0.5 to 1.1 times the background, and one shift in q for all the rings, of up to
`ring_tolerance`. On top of that, each spacing may be 0.005 Å off, so two decimals will do, however sharp the rings
are.

A pattern that's given to **`--ignore`** is fitted like any other, but is never shown and has no part in the
shares. You may repeat the option with other names.

A ring is **seen** if it stands above the noise once the melt, the holder and the patterns outside its group are
taken away. It needs no summit. A main ring isn't seen if the other patterns could take its form's place, or if
it's under 1% of the melt's top, plus half of (`width` / `halo_width`)². That's 1.3% for a width of 0.02 and 4% for
0.06, and keeps the top of a Lorentzian halo from passing for a ring.

A **strength** is still the main ring's area. Its **noise** goes by how much worse the fit is without the form, so
it allows for overlap, and for inexact references where they're suspected.

A group such as **V/twin** means forms that the fit can't tell apart within the noise, and they have one strength.
If one of them doesn't show all its required rings, none is named.

**Hidden** and **unmeasured** keep their rules, going by each ring's own width, or for a covered ring by the wider
of the two. An ignored pattern covers rings where it would have been named, and a form that can't be told from it
is hidden. A stray's bin counts for little, so a ring is often still seen there. One or two strays that are over
four widths from every listed ring still change nothing.

An image has **unexplained rings** if one more Gaussian ring, or less of a listed one, would improve the fit by
over 10 standard errors, even with the whole of the allowance below. For this, no bin is taken to be more exact
than about 0.5%, with the demo's bins. Up to nine such rings are fitted too, and the forms are then reported as
usual, with that least noise. In the CSV, the image gets a row whose status is `unexplained`.

### Inexact references
A fit makes an allowance for references that are off. Each spacing is given a standard error of 0.0025 Å, and each
area and width one of up to 5%, and those count as noise. An image gets only as much of the allowance as makes it
likeliest, so true references cost little. It gets the spacings' error or none, and 0, 1.5% or 5% for the sizes.

A short exposure can't show that references are off, so there are two margins as well. A ring within a width of
another fitted form's needs 1.5 times `signal_to_noise`, and a ring needs a fifth of the area that its form's
strength gives it.

A ring is **sharp** if 0.005 Å is over a fifth of its width, as it is at 3.7 Å for a width under 0.011, and at
2.35 Å under 0.028. Such a ring is first moved to where the image has it, within that much of its reference.

### Bloom
VI isn't named if the image could be V without it, with each spacing up to 0.005 Å off, and each area and width up
to a tenth off, in an ignored pattern too. So real bloom reads as V alone until there's enough of it, and the last
table below says how much that is.

### How accurate a fit is
With true references and a good exposure, any two of forms I to VI, from 25:75 to 75:25, get their shares within
2 points. The exception is V with too little VI to name, which the figures for mixtures below also leave out.

The tables give the results for simulated images, with every spacing up to 0.005 Å off, and most often the whole of
that. In a **good** exposure, a main ring of width 0.02 was at least 350 standard errors, and the demo's are over
that. A **long** one had 100 times the counts.

| With true areas and widths | Rings 0.02 wide | Rings up to 0.06 wide |
|-|-|-|
| A false form beside a pure or ignored one | None | None |
| Two forms' shares, from 25:75 to 75:25, in a good exposure | Within 3 points | Within 9 points |
| The same, in a long one | Within 1 point | Within 6 points, or 4 at width 0.05 |
| How often such a mixture lost a name, in a good exposure | Never | 5% at width 0.05, and 19% at 0.06 |
| The same, in a long one | Never | 0.2% at width 0.06 |

| With areas and widths up to a tenth off too | Rings 0.02 wide | Rings up to 0.06 wide |
|-|-|-|
| VI in pure V, with the errors that are most like it | None | None, in 20,000 images of all widths |
| The largest false form | 20% of II, beside III | 23% of II, beside I |
| Unexplained rings | None | None |

| The share of VI from which at least 97 in 100 images name it | Rings 0.02 wide | Rings 0.05 wide |
|-|-|-|
| With true references, in a good exposure | 10% | 50% |
| The same, in a long one | 5% | 30% |
| Beside sugar that's as strong as the butter, in a good exposure | 20% | 90% |
| The same, in a long one | 10% | 80% |
| With spacings, areas and widths all off, in a good or long exposure | 30% | 60% |
| The same, beside that sugar | 50% | 90% |

## Known limits
### With or without `--fit`
- A stray count can keep an image with no beam from being dark, as when there's no background.
- If an image has under 0.5 or over 1.1 times the background, the holder's rings can pass for a form.
- The top of a Lorentzian halo that's under 1.2 times `halo_width` passes for a ring in a long exposure.
- Too large a `ring_width` lets a form match another's rings.
- The shares leave out a hidden form, so "II 100%, I hidden" may be 40% form I. A form with one ring, such as II,
  can't be shown as hidden under another form's ring.
- A `ring_width` of exactly 3 bins can be refused.

### Without `--fit`
- V can be lost with no warning if its rings are arcs, 0.05 wide, under a spot, or near the edge of the tolerance.
- All rings are taken to be `ring_width` wide. One that's twice as wide reads as a sixth of its area, and its share
  is low to match. One that's faint, or close beside another, reads low too.
- A form that's hidden, unmeasured or absent joins no group, and can lend its rings and its strength to another
  that's then reported alone. So 60% of I with 20% of V reads "I 75%, VI 25%, V hidden".
- A ring that's much wider than `ring_width`, and has two summits, can count as two.
- A ring can be missed within two widths of a stronger one, which needn't be much stronger within one width. Its
  form is only shown as hidden if it has another ring in the clear, and the stronger ring's form is named.
- A ring can be missed on one of the holder's, or within two widths of one. If the image has just the background
  that the exposures give, it needs about a tenth of that ring's strength on it, and a quarter beside it. With half
  the background, it needs about 0.6 on it. A ring that's sharper than `ring_width` counts for more than its area.
- A ring that's under about 25 standard errors can be missed by a stray that's too small to swamp the noise. A ring
  can also be missed by two like strays in neighboring bins, which pass for an uneven ring.
- At any exposure, a ring can be missed if it's under about 1% of the intensity beneath it, counting half of the
  background. That figure is for the demo's widths.
- A ring is missed if it rises less than the allowance for pixels that are off their bin's center. That matters on
  an ordinary detector: on one of 300 by 300 pixels, 3% of form V beside form II would be named without it, and is
  missed with it. If the detector is only a few pixels across, or the image flags much of it and `--mask` doesn't,
  the allowance is about what the slope beneath the ring rises in one bin.

### With `--fit`
- With a wide tolerance, a form whose second ring is flagged or out of range is often absent, and not unmeasured.
- Wide V beside sugar can be lost with no warning, if the references are a little off.
- Rings with Lorentzian tails can give 2% of a false form.
- A long list of references is slow on unlisted rings.
- An unlisted ring that overlaps a listed one can pass for it, or cost its form its name. With wide rings, a listed
  ring that's lacking can go unnoticed too.
- A strength's noise doesn't cover a holder's ring of the very same place and width, which can move a one-ring
  form's strength by up to 0.6 of its own.
- Areas and widths that are a tenth off can give a false form, as the second table above shows, and occasionally a
  false "hidden". Beside an ignored pattern, even a small false form would read as 100%.
- With wide rings, those errors can look just like 40% of VI, so noise can still give false bloom in a rare weak
  image. For the same reason, V can lose its name beside as much VI.
- A spacing that's over 0.005 Å off can give a false form. At 0.0075 Å none was named, and at 0.01 Å only up to 8%
  of V, beside wide VI. At 0.02 Å, up to one pure image in nine had a false form, which could be false bloom or take
  the whole share. Only a third of all those images had "unexplained rings" if the rings were 0.02 wide, and one in
  25 if they were 0.05 wide. So don't rely on that warning to find a wrong spacing.

## Speed
The timeline of an hour's run, which is 3,600 int32 images of 1475 by 1679 pixels, takes about 1.8
seconds and 18 MB on four cores with AVX-512, from the file cache. These commands time it:

    python3 bench/cooling_run.py tmp/hour
    time tmp/cocoa-rings timeline tmp/hour --setup tmp/hour/setup.json --rings demo/rings.csv \
      --mask tmp/hour/mask.tif --background tmp/hour/empty.tif --background-exposure 20

The pixels are sorted by bin once for a series (src/bands.stet), and each bin is added up 16 pixels
at a time (src/tally.stet). A timeline works out only the bins that can affect it (src/scope.stet).
Float images usually take about twice as long, because any of their pixels could be too bright to
correct, and so all have to be read. An image is also read whole if the bins near its rings have too few counts
to show that it isn't dark.

`--fit` and the `profile` command work out every bin. With `--fit`, that run takes about 33 seconds and 45 MB. With
rounded spacings and sugar ignored, it's 43 seconds. Unexplained rings take longer: with V left out of the
references, it's 75 seconds. An image that shows VI, or whose rings are sharp, can take half as long again.

## The proofs and tests in detail
`stet prove --thorough` checks the proofs, and `stet test --thorough --scripts` runs the tests. The numbers in
parentheses below are those of the rules in NOTES.md.

### What's proved
The claims are beside the code, with most of their definitions in src/specs and their lemmas in src/proofs. Each
step below takes the one before it on trust, and src/series.stet and src/whole_fit.stet, which join them up, are
only tested.

**Pixels (1).** Every unmasked pixel in range is counted once in its own bin, unless it's flagged, and
no other pixel is counted. That covers the mask, the sorting of the pixels and the vector loop. A bin that
a timeline leaves out gets no pixels.
- The proof starts from the pixels as they're read. Reading them from a file, and decoding the mask
  and the background, are only tested. So are the formulas for a pixel's angle and weight, which bin an
  angle in range gets, and which values are flags.

**Intensities (4).** A bin's mean is the F64 sum of those pixels' corrected intensities, divided by
their count. Each is corrected with its own count, background and weight. It differs from the plain formula
in F64 by at most a millionth of the corrected sample and background together.
- The bound is for counts from −10²⁰ to 10²⁰ and solid-angle weights from 10⁻³ to 10⁶, and allows 10⁻²⁰
  more for underflow. It includes rounding those and the exposures to F32, except with a negative count,
  where that's only tested.
- The rounding of the sum, how much background a bin had and its uncorrected counts are only tested.

**Rings, without `--fit` (2).** A form is named exactly when all its required rings are seen. It's hidden
exactly when one is missing and the two conditions in "Reading a timeline" hold.

A ring is seen exactly when some place within the tolerance of its reference passes all of these. The
strongest such place is taken.
1. It has enough pixels all around it, and is a summit.
2. Its strength is above `signal_to_noise` times its noise, plus the allowance for off-center pixels.
3. That's still so with 0.5 and with 1.1 times the background.

A ring that isn't seen is missing exactly when it's in range, and every place within the tolerance has
enough pixels and at most 3 times its usual noise. Otherwise it's unmeasured.
- That a strength is the ring's area is only tested. So are the q of each place, which bins set the floor
  beneath it, and how far off center their pixels are.

**Groups, without `--fit` (3).** Each named form is in exactly one group, and no other form is in any. Two
are in the same group exactly when a chain of overlapping named forms joins them. A group counts its members'
main rings and no others, and no two rings that are counted have a bin in common at their tops.
- Only named forms are grouped, and a ring's top is only half a `ring_width` wide. "Known limits" says what can
  follow from that.

**Verdicts with `--fit` (parts of 2, 3 and 11).** These start from what the fit measured.
- A form is named exactly when it isn't ignored and all its required rings are seen, and the same is true of
  each pattern that it can't be told from. A ring that's seen is above the noise, but one that's above the
  noise may still fail the other tests in "Reading a fit".
- Each named form is in one group. Two share a group exactly when they can't be told apart, and a group has
  one strength.
- An ignored pattern is never named, hidden or unmeasured, and is in no group. Another is hidden just as
  "Reading a fit" says.
- No fitted amount is negative.

All that the fit measures is only tested: each ring's area, what it has to clear, which patterns can't be
told apart, where a sharp ring is, whether VI could be V, and that the fit is the best one. So rules 9, 10
and 12 are only tested, as is that no ring's strength is counted twice. So is whether a form is unmeasured or
absent, when it goes unnamed only because one that it can't be told from does.

**Appearing and disappearing (13, 14, and part of 8).** These start from each image's verdicts, with or without `--fit`.
- A form appears where it's named and wasn't present. It disappears where it's absent and was present, unless
  that gap is bridged. It does neither in an image in which it's hidden or unmeasured.
- A gap is bridged exactly when the form is named again after N images or fewer. A bridge can take "appeared"
  and "disappeared" out of a timeline, and changes nothing else in it.
- Each form appears and disappears by turns, and first appears in the first image that names it.

Reading N from the command line is only tested.

**The bins that a timeline leaves out (part of 7).** Without `--fit`, a timeline skips some bins, and for
others only finds how low they could be. Each form's verdict and main ring are still those that the whole
profile would give. No pixel that it leaves unchecked could be too bright to correct.
- That rests on three things that are only tested: the bins that are worked out match the whole profile's,
  no bin is lower than it was taken to be, and no pixel's weight is negative.
- That the bins which are read never pass a dark image for a lit one is only tested.

**Refusals (part of 6).** The output is printed in one piece, and only if the whole run has succeeded. A run
can't succeed once reading an image's pixels into a profile has failed. No file can make the TIFF reader panic.
- That a bad input is noticed and named is only tested. So is that a bad mask, background, table or image's
  name stops the run.

### What's only tested
The tests of the whole command are in src/main.tests and src/commands, and those in test/ run the built program.
Besides the parts that are called only tested above, they cover these:
- **Plain versions.** Pixels, bins and rings are compared with plain versions (src/plain.tests,
  src/in_order.tests and src/plain_peaks.tests) on generated inputs, and timelines with whole profiles.
  test/large.py compares the built program with another, at full size.
- **The melt (5).** Its halo, its noise, a single faulty pixel and what's left of the holder aren't
  rings. That's tried on generated Gaussian melts and holders, on narrow detectors and with flagged
  pixels, with exposures of up to 10⁹ s, or 10⁷ s with a holder.
- **Stray pixels (15).** One doesn't make a clear ring go missing, and an image without one has no ring
  unmeasured, unless it's dark. That's tried on generated images, from a few photons to exposures of 10⁹ s.
  One or two that are far from every ring, in the image or the background, change no form and move no share
  by a point, with or without `--fit`.
- **Dark images (parts of 7 and 8).** A generated image has its form unmeasured just when a plain sum of its
  pixels says that it's dark, with or without `--fit`. That it then neither appears nor disappears is proved.
- **The fit (5, 9, 10).** Generated mixtures of any two forms get their shares within 2 points, with rings
  0.02 wide, 0.05 wide or unequal, unless wide V has under 35% of VI. Pure V a tenth off shows no VI, and no
  mixture a tenth off is unexplained. The melts above, and Lorentzian ones, have no form and nothing
  unexplained. A stray pixel or a masked ring doesn't hand a form to another, and a strong unlisted ring in
  the clear changes no form.
- **Rounded spacings (10, 12).** With each up to 0.005 Å off, a generated pure form is named alone, an
  ignored one shows no form, and two forms with rings 0.02 wide get their shares within 3 points. With areas
  and widths a tenth off too, pure V shows no VI, and only an unlisted ring is unexplained. A pure form's name,
  and what's unexplained, are also tried with rings from 0.001 to 0.02 wide, and spacings down to 2.35 Å.
- **False bloom (10).** A plain search finds the errors in V and sugar that are most like some share of VI, and
  that image doesn't name VI. Nor does one of V beside another form.
- **Wide bloom.** Equal parts of V and VI, with rings 0.05 wide and areas and widths a tenth off, are both
  named in at least 97 of 100 long exposures.
- **Input and output.** Examples cover reading the tables and the setup, and the output's numbers and layout.

### What's checked at run time
- Outside the TIFF reader, the indexes and sizes that aren't proved are checked as they're used.
- Each band is checked to see that the slot which pads its vectors is still flagged.
- The setup is checked to see that a ring would give a probe a positive strength.
