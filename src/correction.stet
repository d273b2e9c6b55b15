// Corrects pixels for exposure, background and the detector's tilt.

// The reciprocals of the two exposures, in 1/s.
pub data Scales { sample: F32, background: F32 }

// Writes each pixel's corrected intensity, and its variance from counting photons.
pub simd fn correct(
  counts: [F32],
  background: [F32],
  weights: [F32],
  scales: Scales,
  edit intensities: [F32],
  edit variances: [F32],
) {
  require background.size == counts.size, weights.size == counts.size
  require intensities.size == counts.size, variances.size == counts.size

  for i in 0..counts.size {
    intensities[i] = intensity(counts[i], background[i], weights[i], scales)
    variances[i] = variance(counts[i], background[i], weights[i], scales)
  }
}

inline fn intensity(count: F32, background: F32, weight: F32, scales: Scales) -> F32 {
  (count * scales.sample - background * scales.background) * weight
}

// A count of photons is its own variance. One in a float image may be negative, if a dark image was
// subtracted from it.
inline fn variance(count: F32, background: F32, weight: F32, scales: Scales) -> F32 {
  (sample_gain, background_gain) = (scales.sample * weight, scales.background * weight)
  count.abs() * sample_gain * sample_gain + background.abs() * background_gain * background_gain
}
