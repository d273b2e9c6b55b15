// Corrects pixels for exposure, background and the detector's tilt.

// The reciprocals of the two exposures, in 1/s.
pub data Scales { sample: F32, background: F32 }

pub inline fn intensity(count: F32, background: F32, weight: F32, scales: Scales) -> F32 {
  claim is_accurate(result, count, background, weight, scales)

  (count * scales.sample - background * scales.background) * weight
}

// Compares with the plain formula in F64. The 1e-30 covers numbers that are too small for an F32.
spec fn is_accurate(found: F32, count: F32, background: F32, weight: F32, scales: Scales) -> Bool {
  rate = F64(count) * F64(scales.sample)
  background_rate = F64(background) * F64(scales.background)
  error = (F64(found) - (rate - background_rate) * F64(weight)).abs()
  not is_realistic(count, background, weight, scales)
    or error <= 1e-6 * (rate + background_rate) * F64(weight) + 1e-30
}

spec fn is_realistic(count: F32, background: F32, weight: F32, scales: Scales) -> Bool {
  0.0 <= count <= 1e10
    and 0.0 <= background <= 1e10
    and 1e-3 <= weight <= 1e6
    and 0.0 <= scales.sample <= 1e9
    and 0.0 <= scales.background <= 1e9
}

// A count of photons is its own variance. One in a float image may be negative, if a dark image was
// subtracted from it.
pub inline fn variance(count: F32, background: F32, weight: F32, scales: Scales) -> F32 {
  (sample_gain, background_gain) = (scales.sample * weight, scales.background * weight)
  count.abs() * sample_gain * sample_gain + background.abs() * background_gain * background_gain
}
