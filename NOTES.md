# Notes

## Open questions
- **Should a stray pixel keep an image from being dark?** By the ticket's words it has counts, so one cosmic ray
  can, if there's no background or it's over a quarter of the background's counts. Forms may then disappear
  there. A hot pixel that's in the background too doesn't do that.
- **Should other names get the rule for bloom?** The ticket gives it for V and VI alone, so it goes by those two
  names in the references. For every pair of forms, it would cost a little II beside III its name.

## Rules that must always hold
1. Every unmasked pixel in range enters exactly one profile bin, and no other pixel enters any.
2. A form is named only when all its required rings stand above the noise.
3. Named forms that can't be separated are reported together, and no ring's strength is counted twice.
4. Corrected intensities match the plain version within tolerance, which is one part in a million of a
   pixel's corrected sample and background together.
5. Melted butter or a blank image is never reported as crystals, however long the exposure, with
   anywhere from 0.5 to 1.1 times the background that the exposures give.
6. A damaged or mismatched input is refused by name, and never gives part of a timeline.
7. A timeline, or its refusal, is the one that each image's whole profile would give.
8. A form never appears or disappears in an image in which it's hidden or unmeasured.
9. With `--fit` and true references, no form is named on rings that other patterns in the fit account
   for, unless it's reported together with them. That includes an unmeasured form's pattern.
10. With `--fit`, VI isn't named in an image that could be V without it, with each spacing up to 0.005 Å off,
    and each area and width up to a tenth off, in an ignored pattern too. So only rare noise gives VI in pure V.
11. A pattern that's given to `--ignore` is never shown, and has no part in the shares.
12. With `--fit` and a good exposure, rounding the spacings to 0.01 Å never makes a pure form or an ignored
    pattern read as another form, however sharp the rings are.
13. `--bridge` changes only "appeared" and "disappeared". All else that's reported of each image stays the same.
14. Each form appears and disappears by turns, and first appears in the first image that names it.
15. One or two hot pixels, over four widths from every listed ring, never cost a clear form its name.
16. In a dark image, no form is named, appears or disappears.

## Other rules
- Images are uncompressed grayscale TIFF.
- Without `--fit`, all the forms' rings are taken to be `ring_width` wide. One that's twice that reads as a sixth
  of its area, and its share is low to match.
- Rule 5 takes the melt's halo to be made of Gaussians. The top of a Lorentzian under 1.2 times
  `halo_width` passes for a ring in a long exposure.
- A form's relative strength is its share of the summed areas of the named forms' main rings.
- A timeline leaves out the bins that can't affect it. `--fit` and the `profile` command work out every bin.
- Darkness goes by the counts before they're corrected. Where the image flags part of a bin, the background gives
  that much less of the bin's counts. A bin whose counts add up to less than 0 adds nothing toward the quarter.
- For darkness, a bin has a hot pixel if the background counts 25 more there than twice what three bins in a row
  all reach. It's then taken to be at the level that those reach, in the background and in the image.
- A pixel is flagged if it's negative in int32, the largest value in uint16 or uint32, or not finite in
  float32. It counts as masked. One that's flagged in the mask or the background is left out of every
  image.
- A pixel's corrected intensity is its counts per second, less the background's, scaled to the solid
  angle of a pixel that faces the sample at the beam's center. Polarization and absorption aren't
  corrected for.
- Pixels are taken in the order that they're stored. A TIFF's orientation tag is ignored, in a mask too.
- A pixel's center decides its bin. A bin has its lower edge and not its upper one. There can be up to
  65,535 bins.
- A bin's noise is the larger of its counting noise and what its pixels' scatter shows.
- A bin's usual noise is its noise, but no more than the largest of its counting noise and what two other
  scatters would give it: that of the pixels in either bin beside it, and a quarter of the difference
  between those two bins' means. A stray swamps a ring if it does so at any place within the tolerance.
- Without `--fit`, the allowance for off-center pixels is about the profile's slope, times twice the furthest that a
  nearby bin's counted pixels could be from its center on average. Pixels that only the image flags are
  taken to have been at the bin's edge. A ring has to rise by that much more, since missing a faint one
  is better than seeing one in the melt. It matters on ordinary detectors too: on one of 300 by 300
  pixels, 3% of form V beside form II would be named without it, and is missed with it.
- Without `--fit`, the melt is measured from the bottom of any dip below 0 within `halo_width` of the ring. A
  dip is only as deep as three bins in a row all go.
- A ring is unmeasured by a bin with only one pixel, which could be hot. So on a detector with one row, a
  ring has to be at least six pixels wide.
- Without `--fit`, a ring that's tried with 0.5 and 1.1 times the background is tried at the same place, and against the
  same noise, as with the background in full. That background is of just the pixels that the image counts.
- Without `--fit`, two forms can't be separated if one's main ring overlaps any ring of the other.
- Without `--fit`, two rings overlap if they're within 1.5 ring widths, or twice the tolerance if that's more. Two
  main rings also overlap, and count once, if the middle windows in which they're found share a bin.
- A form that's named in the first image "appeared" there. An image in which a form is hidden or
  unmeasured doesn't change whether it's held to be present.
- With `--bridge N`, a form that's named again after a gap of N images or fewer neither disappears nor
  appears again. Every image that doesn't name it counts toward the gap, even one in which it's hidden or
  unmeasured. A gap that runs to the end of the series is never bridged. In a gap that isn't bridged, the
  form disappears at the first image in which it's absent, if there is one.
- A form can be hidden though one of its rings is unmeasured, wherever that ring is.
- An unmeasured form hides no other.
- A form that isn't named joins no group. Without `--fit`, anything that it adds to another's main ring
  counts as that form's strength.
- In the CSV timeline, `status` is `appeared`, `disappeared`, `hidden` or `unmeasured` for a form,
  `present` for a group, `none` for an image with no named form, and with `--fit`, `unexplained`.
- A series' times may repeat but not go back. Its images are inside its folder, and no link may lead out.
- The images, the mask and the background all have the same size, and a TIFF file holds just one image.
- A TIFF is damaged if its pixels overlap each other, its header or its directory. It has no checksum,
  so damage to the pixels themselves, or an offset that moves them onto spare bytes, isn't noticed.
- If several images are bad, any one of them may be the one that's named.
- The exit code is 1 for a bad input or lost output, and 2 for a bad command line.

With `--fit`:
- Any two of forms I to VI, from 25:75 to 75:25, get their shares within 2 points, given true references
  and a good exposure. With rounded spacings and rings 0.02 wide, it's 3 points. For V with VI, that's only
  where rule 10 lets VI be named.
- Rounded spacings never give "unexplained rings", even if areas and widths are a tenth off too.
- Rule 10 outranks naming bloom early. Noise can still break that rule in a rare weak image. The owner accepts
  that as it stands, which is up to about once in 12,000 images with rings 0.06 wide.
- An image could be V without VI if that fits within `signal_to_noise` standard errors of the best fit with VI.
  Both fits may have any of the other forms, with the same errors. A tenth may be of either the true area or
  width, or the reference's.
- Where rule 10 keeps VI from being named, its main ring counts as missing, and a form that can't be told from
  it isn't named either. What it explains isn't added to V's strength.
- Equal parts of V and VI, with rings 0.05 wide and areas and widths a tenth off, are both named in at least
  97 of 100 long exposures.
- A form that can't be told from one that can't be named isn't named either, as with II when III's second
  ring is masked or too faint. It's unmeasured if the other is, and otherwise absent.
- Rule 5 outranks seeing every ring that's above the noise, so a main ring also has to clear the melt's
  bulge, as README.md says.
- Sharp rings stay at their references unless moving them is better by 5 standard errors. One that isn't seen
  is unmeasured if it lacks pixels anywhere within the tolerance plus its rounding.
- The shift is at most the profile's whole range, whatever the tolerance.
- A bin with one pixel is left out. So is one with two, if it's a sharper spike than a ring's top or is
  within two bins of an end. The others count as being where their unmasked pixels are on average,
  and a ring is taken to be blurred across the bin's width.
- A bin's noise also has a photon for each image, what flagged pixels could do on its slope, and a floor.
  Averaged across `halo_width`, that's a ten-thousandth of the intensity nearby.
- That intensity, and the melt's top, are only as high as three bins in a row all go.
- A form that isn't named stays in the fit, so what it explains is credited to no other.
- A group's strength is the sum of its forms' fitted main rings.
- A listed ring that the image lacks, even an optional one, counts as "unexplained rings" too.
- `--ignore` without `--fit` is a bad command line.
