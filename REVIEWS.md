# Reviews

## 2027-01-09, a second review, at f7b382f
This one looked where the review below didn't, and has the same defaults. The code is the same, so that one's bugs are
still open. **Sugar** is the pattern in src/cocoa.tests, added to the references and given to `--ignore`.

### Bugs
**1. With `--fit`, pure V shows false bloom in nearly every good exposure, with references that are under a tenth off.**
- Input: 80% of V over 20% of melt, with either set of true rings below. Rings that aren't given are as the references
  have them. No spacing is over 0.004 Å off, and no area or width over 9%.
  - **In chocolate,** with the demo's setup as it is, and 0.8 times sugar's areas. V's rings at 3.98, 3.75 and 5.40 Å
    have areas 9.1, 6.37 and 3.64. The one at 3.67 is at 3.674, with area 5.45 and width 0.0218. Sugar's at 4.71, 4.35,
    4.26, 3.78 and 3.53 have areas 32.7, 5.45, 7.63, 5.46 and 13.08. The one at 3.59 is at 3.586, with area 32.7.
  - **In plain butter,** with `ring_width` 0.05 and rings that wide. V's are, as spacing and area: 4.58 and 27.3,
    3.98 and 9.1, 3.866 and 7 (width 0.0455), 3.746 and 7, 3.67 and 5.45, and 5.404 and 4 (width 0.0545).
- Right answer: V alone, by rule 10. README.md's table has "None" for VI in pure V at width 0.02. The owner accepted
  false bloom only from noise, in a rare weak image with wide rings, and these get likelier with more counts.
- The program: "V 89.8%, VI 10.2%, VI appeared" in chocolate, and "V 81.3%, VI 18.7%" in plain butter, with no warning.

| Images of 20 that name VI | 0.1 s | 0.5 s | 2 s | 20 s | 200 s |
|-|-|-|-|-|-|
| In chocolate | 5 | 19 | 20 | 20 | 20 |
| In plain butter | 0 | 0 | 13 | 20 | 20 |

- Few sets of errors do this, and both of these came from a search. But a lab has the same references for every run.
  Of 1,900 random sets in that chocolate at width 0.05, one gave about 40% of VI, at every exposure from 0.5 to 200 s.

**2. Without `--fit`, one hot pixel in the background, far from any ring, skews the shares or removes forms, with no warning.**
- Input: the demo's own run. In empty.tif, set column 255 of row 127, counting from 0, to 100,000,000. It's at
  q = 1.252, over four widths from the nearest ring and eleven from II's.
- Right answer: the demo's timeline, or "unmeasured" for what the pixel spoils. `--fit` is right on the same files.
  README.md does advise masking such a pixel, but as a cause of "unmeasured", which would tell the user of it. It says
  that a stray doesn't make a clear ring go missing, and only excepts rings under about 25 standard errors.
- The program: no form at 240 s, where II is clear. At 600 s II has 8.9% for 27.7%, and at 900 s V has 2.4% for 19.8%.
  With 1,000,000,000 counts, all eight images read as melt. Nothing is ever unmeasured.
- A shorter background needs fewer counts. With 1,000,000 in one of 1 s, 5% of II beside 30% of IV has a share of
  5.6% for 10.8%. And −100,000,000 in that pixel of one float image makes 80% of V disappear, and then appear again.

**3. With `--fit` and a wider tolerance, a strong form whose second ring can't be measured is often absent, and not unmeasured.**
- Input: `ring_tolerance` 0.02, and 100 images of 1 s with 80% of I and true references. In every other image, flag
  the pixels from q = 1.64 to 1.76, which hold I's ring at 3.70 Å.
- Right answer: "I unmeasured" in those 50. Its main ring is about 400 standard errors, and README.md says that a form
  is unmeasured if a required ring is out of range or lacks pixels. By rule 8, it can't disappear there.
- The program: "I disappeared" in 38 of them, with no form named, and "I unmeasured" in the other 12.
- With no flags, `q_max` 1.6 and 300 bins, 45 of 100 such images read as melt, with no warning. With the default
  tolerance, all 100 are unmeasured. But that default can fail for wide rings, as it did with `ring_width` 0.04 and
  200 bins from 1.2 to 1.6.

**4. A `ring_width` of exactly 3 bins can be refused.**
- Input: the demo's setup, with `q_max` 2.2 and 180 bins.
- Right answer: a timeline, since README.md asks for "at least 3 bins". `q_max` 2 with 150 bins is accepted.
- The program: exit code 1, and "ring_width must span from 3 bins to the whole profile". It refused 5 of 12 such setups.

### For the owner to decide
- **Wide V is often lost in chocolate.** With `--fit`, rounded spacings, and areas and widths up to a tenth off, 80% of V
  beside sugar reads as no form, with no warning. With 0.8 times sugar's areas, that was 4 of 1,600 images at width 0.05,
  and 307 at 0.06. With 1.5 times, it was 160 and 909. Without sugar, none of 600 lost it. README.md doesn't warn of this.
- **An image with no counts,** as when the beam is lost. In a run of V, it gives "V disappeared" and then "V appeared",
  with or without `--fit`. If the holder has a ring at q = 1.50 (width 0.02, area 10), then without `--fit` it reads
  "II 100%", at 312 standard errors. So did 10 of 40 melts of 10⁻⁶ s, which have almost no photons. That breaks rule 5 as
  it's written, though none did at 10⁻⁵ s.
- **A ring just inside the tolerance.** Without `--fit`, 80% of V reads as no form, with no warning, if its rings are
  0.95 of `ring_tolerance` off. With 150 or 200 bins, 0.8 is enough. `--fit` names it all the way to the edge.

### Tried, with no other bug found
- 24,000 melts and blanks with true photon counting, from 10⁻⁶ to 1,000 s, with and without `--fit`, over ranges, bins,
  holders and dark-subtracted floats. Only the nearly empty images above named a form. Two setups with dark noise and
  a background under 0.01 s gave false "unexplained rings".
- 18,000 fitted mixtures of up to six forms with true references, over cut ranges, tolerances and shifts. None had a
  false form, a wrong strength or a panic. 29 good exposures lost a name with no warning. The 13 that I read were like
  bug 3, or had a very noisy background.
- A search for roundings that make a pure form beside sugar read as another, with true areas and widths 0.02 to 0.06.
- One stray pixel in the image, the background or both, in 4,200 images. `--fit` lost no form unawares, and named no false one.
- Shuffled references and rescaled areas, one-ring twins, saturated ring tops, strong small-angle rings from q = 0,
  10,000 bins, and a series of 100,000 images with clock times, which took under a second.

## 2027-01-09, at aa24f9a
All images were simulated. Unless it says otherwise, a case has demo/setup.json and demo/rings.csv, the holder,
melt and ring areas of demo/simulate.py, and `--background empty.tif --background-exposure 20`.

### Bugs
**1. With `--fit`, two hot pixels far from any ring make a clear form disappear, with no warning.**
- Input: `main(folder, [(t, 24, 0.1, {"V": 0.1}) for t in (0, 1, 2)])` from demo/simulate.py. In 0001.tif, set
  columns 255 and 256 of row 127, counting from 0, to 1,000,000. They're at q = 1.252, in neighboring bins.
- Right answer: V in all three images. Its main ring is 75 standard errors, and far above README.md's 1.3% of the
  melt's top. The pixels are over four widths from its nearest ring, and six from the main one. With just one of
  them, or without `--fit`, V is named. README.md only warns of such a pair without `--fit`, for the ring that it's by.
- The program: "V disappeared" at 1 s and "V appeared" at 2 s, with nothing unmeasured or unexplained. In the demo's
  own run, 100,000,000 in those pixels of 2400.tif does the same to 80% of V.

**2. With `--fit` and sharp rings, spacings that are rounded to two decimals lose a pure form, or give another.**
- Input: one image of 1 s, with 80% of one form, and `bins` set to 1000. Its rings and `ring_width` have the width
  below. Areas and widths are true, and each true spacing rounds to the one in demo/rings.csv.
- Right answer: that form alone, as the program gives when the spacings are exact. README.md says that "two
  decimals will do". NOTES.md has rule 12, and "Rounded spacings never give unexplained rings". None sets a least width.

| Form | Width | True spacings (Å) | The program |
|-|-|-|-|
| VI | 0.004 | 4.586, 3.856, 3.704, 4.04, 5.43 | No form, and no warning |
| V | 0.004 | 4.584, 3.984, 3.866, 3.754, 3.666, 5.40 | No form, and "unexplained rings" |
| III | 0.003 | 4.246, 3.86 | "II 100%, III hidden, unexplained rings" |

- It isn't the demo's coarse pixels. With pixels of 0.0012 in q and random roundings, 8 of 120 pure images lost their
  form at width 0.004, and 36 at 0.003. None did at 0.005 or 0.006.
- Wider rings get the false warning if they're at a higher q. With `q_max` 3 and an ignored sugar that had rings down
  to 2.35 Å, 42 of 120 images were "unexplained" with all rings 0.01 wide, and none at 0.02.

### For the owner to decide
Each of these could mislead a user. The first four aren't spelled out in README.md.
- **False bloom without `--fit`.** 60% of I (4.19 Å, area 30, and 3.70 Å, area 15) with 20% of V reads "I 75%, VI 25%,
  V hidden, VI appeared", from 0.1 to 100 s. VI is named on I's and V's rings, and isn't grouped with V. `--fit` is right.
- **Oriented crystals, as under shear.** Without `--fit`, strong V whose rings are two arcs 7° wide reads as no form, with
  no warning, even at 1,000 s. The arcs count as scatter, and so as noise.
- **Rings with tails.** With `--fit`, pure II whose ring is 20 to 50% Lorentzian can gain 1 to 2% of IV, with no warning.
- **A long list of references.** With `--fit`, one image of V with unlisted sugar took 0.3 s with 15 patterns, 10 s with
  20, 27 s with 35, and over 90 s with 50. The extra patterns were random. An image without the sugar took 0.3 s at most.
- **A form with one ring.** Without `--fit`, 10% of II beside 70% of I reads "I 100%", with no warning. Pure III reads
  "II 100%, III unmeasured" if its second ring is out of range.
- **Wide rings without `--fit`.** Pure V with rings 0.05 wide reads as no form, though `ring_width` is 0.05. Equal parts
  of II and of IV that's twice `ring_width` wide read 84:16.
- **A holder's ring on II's.** With area 10 and 1.3 times the background, the melt reads "II 100%". With 0.6 times and
  `--fit`, real II of area 6 reads as no form. Neither has a warning.
- **An unlisted ring by a listed one.** With `--fit`, one at q = 1.469 in the melt reads "II 100%", and isn't unexplained.
- **A sharp Lorentzian melt.** One that's 0.15 wide at q = 1.48 reads "II 100%" at 100 s. Only `--fit` warns.
- **A spot on a ring.** Without `--fit`, one that's 9 pixels across on V's 3.98 Å ring makes V absent, and not unmeasured.
- **Areas, widths and spacings all off.** Pure III gained 24% of II with rings 0.02 wide, where README.md's table has 20%.
- **`--bridge`,** as in NOTES.md's open question. With `--bridge 1`, V that's unmeasured for three images neither
  disappears nor appears again. The ticket would have it do both.

### Tried, with no bug found
- 8,000 fitted mixtures with true references, over widths, ranges, holders, transmissions, shifts and ignored sugar.
  None had a false form or a false warning. In good exposures, six lost a name with no warning, all with rings
  0.05 or 0.06 wide.
- 9,000 more images with masked rings, flagged rows, strays, saturation, polarization, a steep tilt, or a short or no
  background. No melt was named, unless a ring was added to it.
- 80 profiles against a separate plain version, over pixel types, byte orders, shuffled strips, masks and tilts. Each
  was then run with one of its files cut short, which was refused by name.
- `--bridge` on 150 random series against a model, with and without `--fit`, and odd values of N.
- Odd CSV and file names, links, pipes, twin forms, ignoring every form, empty and fully flagged images, 65,535 bins,
  and extreme search settings.
