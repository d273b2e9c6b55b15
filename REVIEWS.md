# Reviews

## 2027-01-09, at aa24f9a
All images were simulated. Unless it says otherwise, a case has demo/setup.json and demo/rings.csv, the holder,
melt and ring areas of demo/simulate.py, and `--background empty.tif --background-exposure 20`.

### Bugs
**1. With `--fit`, two hot pixels far from any ring make a clear form disappear, with no warning.**
- Input: `main(folder, [(t, 24, 0.1, {"V": 0.1}) for t in (0, 1, 2)])` from demo/simulate.py. In 0001.tif, set
  columns 255 and 256 of row 127, counting from 0, to 1,000,000. They're at q = 1.252, in neighboring bins.
- Right answer: V in all three images. Its main ring is 75 standard errors, and far above README.md's 1.3% of the
  melt's top. The pixels are over four widths from its nearest ring, and six from the main one. With just one of
  them, or without `--fit`, V is named. README.md only warns of such a pair without `--fit`, for the ring that it's by.
- The program: "V disappeared" at 1 s and "V appeared" at 2 s, with nothing unmeasured or unexplained. In the demo's
  own run, 100,000,000 in those pixels of 2400.tif does the same to 80% of V.

**2. With `--fit` and sharp rings, spacings that are rounded to two decimals lose a pure form, or give another.**
- Input: one image of 1 s, with 80% of one form, and `bins` set to 1000. Its rings and `ring_width` have the width
  below. Areas and widths are true, and each true spacing rounds to the one in demo/rings.csv.
- Right answer: that form alone, as the program gives when the spacings are exact. README.md says that "two
  decimals will do". NOTES.md has rule 12, and "Rounded spacings never give unexplained rings". None sets a least width.

| Form | Width | True spacings (Å) | The program |
|-|-|-|-|
| VI | 0.004 | 4.586, 3.856, 3.704, 4.04, 5.43 | No form, and no warning |
| V | 0.004 | 4.584, 3.984, 3.866, 3.754, 3.666, 5.40 | No form, and "unexplained rings" |
| III | 0.003 | 4.246, 3.86 | "II 100%, III hidden, unexplained rings" |

- It isn't the demo's coarse pixels. With pixels of 0.0012 in q and random roundings, 8 of 120 pure images lost their
  form at width 0.004, and 36 at 0.003. None did at 0.005 or 0.006.
- Wider rings get the false warning if they're at a higher q. With `q_max` 3 and an ignored sugar that had rings down
  to 2.35 Å, 42 of 120 images were "unexplained" with all rings 0.01 wide, and none at 0.02.

### For the owner to decide
Each of these could mislead a user. The first four aren't spelled out in README.md.
- **False bloom without `--fit`.** 60% of I (4.19 Å, area 30, and 3.70 Å, area 15) with 20% of V reads "I 75%, VI 25%,
  V hidden, VI appeared", from 0.1 to 100 s. VI is named on I's and V's rings, and isn't grouped with V. `--fit` is right.
- **Oriented crystals, as under shear.** Without `--fit`, strong V whose rings are two arcs 7° wide reads as no form, with
  no warning, even at 1,000 s. The arcs count as scatter, and so as noise.
- **Rings with tails.** With `--fit`, pure II whose ring is 20 to 50% Lorentzian can gain 1 to 2% of IV, with no warning.
- **A long list of references.** With `--fit`, one image of V with unlisted sugar took 0.3 s with 15 patterns, 10 s with
  20, 27 s with 35, and over 90 s with 50. The extra patterns were random. An image without the sugar took 0.3 s at most.
- **A form with one ring.** Without `--fit`, 10% of II beside 70% of I reads "I 100%", with no warning. Pure III reads
  "II 100%, III unmeasured" if its second ring is out of range.
- **Wide rings without `--fit`.** Pure V with rings 0.05 wide reads as no form, though `ring_width` is 0.05. Equal parts
  of II and of IV that's twice `ring_width` wide read 84:16.
- **A holder's ring on II's.** With area 10 and 1.3 times the background, the melt reads "II 100%". With 0.6 times and
  `--fit`, real II of area 6 reads as no form. Neither has a warning.
- **An unlisted ring by a listed one.** With `--fit`, one at q = 1.469 in the melt reads "II 100%", and isn't unexplained.
- **A sharp Lorentzian melt.** One that's 0.15 wide at q = 1.48 reads "II 100%" at 100 s. Only `--fit` warns.
- **A spot on a ring.** Without `--fit`, one that's 9 pixels across on V's 3.98 Å ring makes V absent, and not unmeasured.
- **Areas, widths and spacings all off.** Pure III gained 24% of II with rings 0.02 wide, where README.md's table has 20%.
- **`--bridge`,** as in NOTES.md's open question. With `--bridge 1`, V that's unmeasured for three images neither
  disappears nor appears again. The ticket would have it do both.

### Tried, with no bug found
- 8,000 fitted mixtures with true references, over widths, ranges, holders, transmissions, shifts and ignored sugar.
  None had a false form or a false warning. In good exposures, six lost a name with no warning, all with rings
  0.05 or 0.06 wide.
- 9,000 more images with masked rings, flagged rows, strays, saturation, polarization, a steep tilt, or a short or no
  background. No melt was named, unless a ring was added to it.
- 80 profiles against a separate plain version, over pixel types, byte orders, shuffled strips, masks and tilts. Each
  was then run with one of its files cut short, which was refused by name.
- `--bridge` on 150 random series against a model, with and without `--fit`, and odd values of N.
- Odd CSV and file names, links, pipes, twin forms, ignoring every form, empty and fully flagged images, 65,535 bins,
  and extreme search settings.
