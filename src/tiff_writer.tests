// Writes TIFF files for tests.
import cursor { ByteOrder }
import ./pixel_type { PixelType }

pub data Style {
  pixel_type: PixelType = :int32,
  order: ByteOrder = :little,
  rows_per_strip: Int = 1 << 20,
  gap: Size = 0,                     // Unused bytes before each strip.
  overrides: List<(Int, Int)> = [],  // Tags, and the values to write for them.
}

fn put(edit file: List<u8>, value: Int, size: Int, order: ByteOrder) {
  for k in 0..size {
    file.push(u8.wrap(value >> (8 * if order is :little { k } else { size - 1 - k })))
  }
}

// A float32 pixel is given as its bits.
pub fn write(width: Int, pixels: [Int], style: Style = Style {}) -> List<u8> {
  pixel_size = if style.pixel_type is :uint16 { 2 } else { 4 }
  var body = List<u8>(), offsets = List<Int>(), sizes = List<Int>()
  for strip in pixels.chunks(width * style.rows_per_strip) {
    body.grow_by(style.gap, 0xee)
    offsets.push(8 + body.size)
    sizes.push(strip.size * pixel_size)
    for pixel in strip { put(edit body, pixel, pixel_size, style.order) }
  }

  var tags = Map<Int, List<Int>>()
  tags[256] = [width]
  tags[257] = [pixels.size / width]
  tags[258] = [8 * pixel_size]
  tags[262] = [1]
  tags[273] = offsets
  tags[278] = [style.rows_per_strip]
  tags[279] = sizes
  tags[339] = [
    match style.pixel_type {
      :uint16 | :uint32 => 1
      :int32 => 2
      :float32 => 3
    },
  ]
  for (tag, value) in style.overrides { tags[tag] = [value] }

  var directory = List<u8>()
  put(edit directory, tags.size, 2, style.order)
  for tag, values in tags {
    (kind, size) = if values.all(value => value < 1 << 16) { (3, 2) } else { (4, 4) }
    put(edit directory, tag, 2, style.order)
    put(edit directory, kind, 2, style.order)
    put(edit directory, values.size, 4, style.order)
    if values.size * size <= 4 {
      for value in values { put(edit directory, value, size, style.order) }
      directory.grow_by(4 - values.size * size, 0)
    } else {
      put(edit directory, 8 + body.size, 4, style.order)
      for value in values { put(edit body, value, size, style.order) }
    }
  }

  put(edit directory, 0, 4, style.order)
  var header: List<u8> = if style.order is :little { ['I', 'I'] } else { ['M', 'M'] }
  put(edit header, 42, 2, style.order)
  put(edit header, 8 + body.size, 4, style.order)
  header + body + directory
}
