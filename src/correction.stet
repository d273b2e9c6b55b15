// Corrects pixels for exposure, background and the detector's tilt.
part proofs/correction

import ./geometry { Positive }

// The least and the most that an image may have of the background that the exposures give.
pub const least_transmission = 0.5
pub const most_transmission = 1.1

// The reciprocals of the two exposures, in 1/s.
pub data Scales { sample: F32, background: F32 }

pub fn Scales.new(exposure: Positive, background_exposure: Positive?) -> Scales {
  background = background_exposure.map(seconds => F32(1.0 / seconds)) else 0.0
  Scales { sample: F32(1.0 / exposure), background }
}

pub inline fn intensity(count: F32, background: F32, weight: F32, scales: Scales) -> F32 {
  claim is_accurate(result, count, background, weight, scales) by {
    cases count >= 0.0
    cases background >= 0.0
  }

  (count * scales.sample - background * scales.background) * weight
}

// Compares with the plain formula in F64. The 1e-30 covers numbers that are too small for an F32.
spec fn is_accurate(found: F32, count: F32, background: F32, weight: F32, scales: Scales) -> Bool {
  rate = F64(count) * F64(scales.sample)
  background_rate = F64(background) * F64(scales.background)
  error = (F64(found) - (rate - background_rate) * F64(weight)).abs()
  not is_realistic(count, background, weight, scales)
    or error <= 1e-6 * (rate.abs() + background_rate.abs()) * F64(weight) + 1e-30
}

spec fn is_realistic(count: F32, background: F32, weight: F32, scales: Scales) -> Bool {
  count.abs() <= 1e20
    and background.abs() <= 1e20
    and 1e-3 <= weight <= 1e6
    and 0.0 <= scales.sample <= 1e9
    and 0.0 <= scales.background <= 1e9
}

// For counts that aren't negative, the bound also covers rounding all five numbers to F32.
pub proof fn matches_the_plain_version(
  count: F64,
  background: F64,
  weight: F64,
  exposure: Positive,
  background_exposure: Positive,
) {
  require 0.0 <= count <= 1e20, 0.0 <= background <= 1e20, 1e-3 <= weight <= 1e6

  spec rate = count / exposure
  spec background_rate = background / background_exposure
  spec found =
    intensity(F32(count), F32(background), F32(weight), Scales(exposure, background_exposure))
  claim (F64(found) - (rate - background_rate) * weight).abs()
    <= 1e-6 * (rate + background_rate) * weight + 1e-20

  spec alone = intensity(F32(count), 0.0, F32(weight), Scales(exposure, none))
  claim (F64(alone) - rate * weight).abs() <= 1e-6 * rate * weight + 1e-20

  rounds_little(count, background, weight, exposure, background_exposure)
}

// How much `intensity` takes off for the background.
pub inline fn subtracted(background: F32, weight: F32, scales: Scales) -> F32 {
  background * (scales.background * weight)
}

// A count of photons is its own variance. One in a float image may be negative, if a dark image was
// subtracted from it.
pub inline fn variance(count: F32, background: F32, weight: F32, scales: Scales) -> F32 {
  (sample_gain, background_gain) = (scales.sample * weight, scales.background * weight)
  count.abs() * sample_gain * sample_gain + background.abs() * background_gain * background_gain
}
