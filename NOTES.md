# Notes

## Rules that must always hold
README.md refers to these by number.

1. Every unmasked pixel in range enters exactly one profile bin, and no other pixel enters any.
2. A form is named only when all its required rings stand above the noise.
3. Named forms that can't be separated are reported together, and no ring's strength is counted twice.
4. Corrected intensities match the plain version within tolerance, which is one part in a million of a
   pixel's corrected sample and background together.
5. Melted butter or a blank image is never reported as crystals, however long the exposure, with anywhere
   from 0.5 to 1.1 times the background that the exposures give. The melt's halo is taken to be made of
   Gaussians. This rule outranks seeing every ring that's above the noise.
6. A damaged or mismatched input is refused by name, and never gives part of a timeline.
7. A timeline, or its refusal, is the one that each image's whole profile would give.
8. A form never appears or disappears in an image in which it's hidden or unmeasured. In a dark image, every
   form is unmeasured.
9. With `--fit` and true references, no form is named on rings that other patterns in the fit account
   for, unless it's reported together with them. That includes an unmeasured form's pattern.
10. With `--fit`, VI isn't named in an image that could be V without it. This rule outranks naming bloom early.
    - The image could be V if that fits within `signal_to_noise` standard errors of the best fit with VI. Both
      fits may have any of the other forms, and any ignored pattern.
    - In both fits, each spacing may be up to 0.005 Å off, and each area and width up to a tenth off. That may be
      a tenth of either the true value or the reference's.
    - VI's main ring then counts as missing, so a form that can't be told from VI isn't named either. What VI
      explains isn't added to V's strength.
    - Only noise can give VI in pure V, in a weak image. That may happen up to about once in 12,000 images with
      rings 0.06 wide.
11. A pattern that's given to `--ignore` is never shown, and has no part in the shares.
12. With `--fit` and a good exposure, rounding the spacings to 0.01 Å never makes a pure form or an ignored
    pattern read as another form, however sharp the rings are. At any exposure, it never gives "unexplained
    rings", even if areas and widths are a tenth off too.
13. `--bridge` changes only "appeared" and "disappeared". All else that's reported of each image stays the same.
14. Each form appears and disappears by turns, and first appears in the first image that names it.
15. One or two hot pixels, over four widths from every listed ring, never cost a clear form its name.

## Other rules
Neither SPEC.md nor README.md gives these.

### Files
- A series' times may repeat but not go back. Its images are inside its folder, and no link may lead out.
- The images, the mask and the background all have the same size, and a TIFF file holds just one image.
- A TIFF is damaged if its pixels overlap each other, its header or its directory. It has no checksum,
  so damage to the pixels themselves, or an offset that moves them onto spare bytes, isn't noticed.
- If several images are bad, any one of them may be the one that's named.

### Pixels and bins
- Pixels are taken in the order that they're stored. A TIFF's orientation tag is ignored, in a mask too.
- A pixel's corrected intensity is its counts per second, less the background's, scaled to the solid
  angle of a pixel that faces the sample at the beam's center. Polarization and absorption aren't
  corrected for.
- A pixel's center decides its bin. A bin has its lower edge and not its upper one. There can be up to
  65,535 bins.
- A bin's noise is the larger of its counting noise and what its pixels' scatter shows.
- A bin's usual noise is its noise, but no more than the largest of its counting noise and what two other
  scatters would give it: that of the pixels in either bin beside it, and a quarter of the difference
  between those two bins' means. A stray swamps a ring if it does so at any place within the tolerance.

### Dark images
- Darkness goes by the counts before they're corrected, and a stray's counts in the image are counts like any
  others. A bin whose counts add up to less than 0 adds nothing toward the quarter.
- Where the image flags part of a bin, the background gives that much less of the bin's counts.
- A bin has a hot pixel if the background counts 25 more there than twice what three bins in a row all reach.
  It's then taken to be at the level that those reach, in the background and in the image.

### Hidden and unmeasured forms
- A form can be hidden though one of its rings is unmeasured, wherever that ring is. An unmeasured form hides
  no other.
- A bin's only pixel could be hot, so on a detector with one row, a ring that's under six pixels wide is
  unmeasured.

### Without `--fit`
- The allowance for off-center pixels is about the profile's slope, times twice the furthest that a nearby
  bin's counted pixels could be from its center on average. Pixels that only the image flags are taken to have
  been at the bin's edge.
- The melt is measured from the bottom of any dip below 0 within `halo_width` of the ring. A dip is only as
  deep as three bins in a row all go.
- A ring that's tried with 0.5 and 1.1 times the background is tried at the same place, and against the same
  noise, as with the background in full. That background is of just the pixels that the image counts.
- Two rings overlap if they're within 1.5 ring widths, or twice the tolerance if that's more. Two main rings
  also overlap, and count once, if the middle windows in which they're found share a bin.

### With `--fit`
- A form that isn't named stays in the fit, so what it explains is credited to no other. A form that can't be
  told from it is unmeasured if it is, and otherwise absent, as with II when III's second ring is masked or too
  faint.
- A group's strength is the sum of its forms' fitted main rings.
- A listed ring that the image lacks counts as "unexplained rings", even if it's optional.
- Sharp rings stay at their references unless moving them is better by 5 standard errors. One that isn't seen
  is unmeasured if it lacks pixels anywhere within the tolerance plus its rounding.
- The shift is at most the profile's whole range, whatever the tolerance.
- A bin with one pixel is left out. So is one with two, if it's a sharper spike than a ring's top or is
  within two bins of an end. The others count as being where their unmasked pixels are on average,
  and a ring is taken to be blurred across the bin's width.
- A bin's noise also has a photon for each image, what flagged pixels could do on its slope, and a floor.
  Averaged across `halo_width`, that's a ten-thousandth of the intensity nearby. That intensity, and the melt's
  top, are only as high as three bins in a row all go.
