# Notes

## Open questions
SPEC.md is a brief, so these were decided without the owner.
- **Which image format?** Uncompressed grayscale TIFF, which most detectors' software can write.
- **Is a pixel that the detector flagged "unmasked"?** It's taken as masked, since it holds no count.
- **When can't two forms be separated?** When the ring that measures one's strength overlaps any
  ring of the other.
- **What is a relative strength?** A form's share of the summed areas of the named forms' main
  rings. The references give only positions, so it can't be a share by mass.
- **What tolerance?** One part in a million of a pixel's corrected sample and background together.

## Rules that must always hold
1. Every unmasked pixel in range enters exactly one profile bin, and no other pixel enters any.
2. A form is named only when all its required rings stand above the noise.
3. Forms that can't be separated are reported together, and no ring's strength is counted twice.
4. Corrected intensities match the plain version within tolerance.
5. Melted butter is never reported as crystals, however long the exposure.
6. A damaged or mismatched input is refused by name, and never gives part of a timeline.
