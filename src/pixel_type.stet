// How a detector stores a pixel's count. The bytes here are little-endian.
must not panic

pub type PixelType = uint16 | uint32 | int32 | float32

pub type PixelSize = Int where 2 <= it <= 4

pub inline fn PixelType.size(self) -> PixelSize {
  if self is :uint16 { 2 } else { 4 }
}

// A pixel whose bytes are all this one is flagged, whatever its type.
pub const flag_byte: u8 = 0xff

// `bits` starts with the pixel's. A uint16 ignores the upper half, so that a vector can fetch every
// type with the same instruction.
//
// Pilatus detectors flag a pixel with a negative count, and Eigers with the largest that fits.
pub inline fn PixelType.is_flagged(self, bits: u32) -> Bool {
  match self {
    :uint16 => bits & 0xffff == 0xffff
    :uint32 => bits == u32.max_value()
    :int32 => i32.wrap(bits) < 0
    :float32 => not F32.from_bits(bits).is_finite()
  }
}

pub inline fn PixelType.count(self, bits: u32) -> F32 {
  match self {
    :uint16 => F32(bits & 0xffff)
    :uint32 => F32(bits)
    :int32 => F32(i32.wrap(bits))
    :float32 => F32.from_bits(bits)
  }
}

// The count of one of the pixels in `bytes`, or none if it's flagged or isn't there.
pub spec fn PixelType.count_at(self, bytes: [u8], pixel: Int) -> F32? {
  opaque

  if not (0 <= pixel and (pixel + 1) * @size() <= bytes.size) { return none }
  bits = if self is :uint16 {
    u32(Int(bytes[2 * pixel]) + 0x100 * bytes[2 * pixel + 1])
  } else {
    u32(
      Int(bytes[4 * pixel])
        + 0x100 * bytes[4 * pixel + 1]
        + 0x1_0000 * bytes[4 * pixel + 2]
        + 0x100_0000 * bytes[4 * pixel + 3]
    )
  }

  if @is_flagged(bits) { none } else { @count(bits) }
}

pub fn PixelType.lowest_count(self) -> F32 {
  if self is :float32 { -F32.max_value() } else { 0.0 }
}

// No count is further from 0 than this.
pub fn PixelType.count_limit(self) -> F32 {
  if self is :float32 { F32.max_value() } else { F32(u32.max_value()) }
}

// A pixel that the detector flagged as dead, saturated or in a gap becomes NaN.
pub simd fn PixelType.decode(self, bytes: [u8], edit counts: [F32]) {
  require bytes.size == counts.size * @size()

  match self {
    :uint16 => for i in 0..counts.size { counts[i] = count_or_nan(:uint16, bytes.load_le16(2 * i)) }
    :uint32 => for i in 0..counts.size { counts[i] = count_or_nan(:uint32, bytes.load_le32(4 * i)) }
    :int32 => for i in 0..counts.size { counts[i] = count_or_nan(:int32, bytes.load_le32(4 * i)) }
    :float32 => for i in 0..counts.size {
      counts[i] = count_or_nan(:float32, bytes.load_le32(4 * i))
    }
  }
}

inline fn count_or_nan(kind: PixelType, bits: u32) -> F32 {
  if kind.is_flagged(bits) { F32.nan() } else { kind.count(bits) }
}
