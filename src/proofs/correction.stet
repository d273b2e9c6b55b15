part of correction

// The prover only follows the rounding when the formula is written out.
proof fn rounds_little(count: F64, background: F64, weight: F64, time: F64, background_time: F64) {
  require 0.0 <= count <= 1e20, 0.0 <= background <= 1e20, 1e-3 <= weight <= 1e6
  require 1e-9 <= time <= 1e9, 1e-9 <= background_time <= 1e9

  spec rate = count / time
  spec background_rate = background / background_time
  spec rounded_rate = F32(count) * F32(1.0 / time)
  spec found = (rounded_rate - F32(background) * F32(1.0 / background_time)) * F32(weight)
  claim (F64(found) - (rate - background_rate) * weight).abs()
    <= 1e-6 * (rate + background_rate) * weight + 1e-20

  spec alone = (rounded_rate - F32(0) * F32(0)) * F32(weight)
  claim (F64(alone) - rate * weight).abs() <= 1e-6 * rate * weight + 1e-20
}
