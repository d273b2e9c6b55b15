import ./tiff_writer { Style, write }

fn read_from(file: [u8], at: Int, edit buffer: [u8]) -> Int {
  buffer.copy_from(file.slice(at, at + buffer.size) else return 0)
  buffer.size
}

// A flagged pixel is none.
fn pixels_of(file: [u8], start: Size = 0, size: Size? = none) -> List<F32?> {
  layout = read_layout(file.size, (at, edit buffer) => read_from(file, at, edit buffer))
  var counts = List.filled(size else (Int(layout.width) * layout.height), F32(0))

  // A byte that wasn't read would differ between the two.
  var buffers = [u8(0), 1].map(byte => List.filled(counts.size * layout.pixel_type.size(), byte))
  for edit bytes in buffers {
    layout.read_pixels(
      start,
      edit bytes,
      (at, edit part) => read_from(file, at, edit part),
    ) catch _ {
      panic("an image whose layout was accepted has all its pixels")
    }
  }

  expect buffers[0] == buffers[1]
  layout.pixel_type.decode(buffers[0], edit counts)
  counts.map(count => if count.is_nan() { none } else { some(count) })
}

test "a file that's written out by hand" {
  file: List<u8> = [
    'M', 'M', 0, 42, 0, 0, 0, 12, 0, 7, 1, 2, 0, 5,
    1, 0, 0, 3, 0, 0, 0, 1, 0, 2, 0, 0,   // Two pixels wide,
    1, 1, 0, 3, 0, 0, 0, 1, 0, 1, 0, 0,   // one high,
    1, 2, 0, 3, 0, 0, 0, 1, 0, 16, 0, 0,  // of 16 bits each,
    1, 17, 0, 4, 0, 0, 0, 1, 0, 0, 0, 8,  // starting at byte 8,
    1, 23, 0, 4, 0, 0, 0, 1, 0, 0, 0, 4,  // in four bytes.
    0, 0, 0, 0,
  ]

  expect pixels_of(file) == [7.0, 258.0]
}

test "every type, byte order and arrangement of strips reads back" {
  style = Style {
    pixel_type: each(PixelType.all),
    order: each(:little, :big),
    rows_per_strip: each(7, 1000),
    gap: each(0, 3),
  }

  pixels = List.filled_by(131 * 127, i => i * 3)
  stored = pixels.map(n => if style.pixel_type is :float32 { Int(F32(n).bits()) } else { n })
  (file, expected) = (write(131, stored, style), pixels.map(pixel => some(F32(pixel))))
  expect pixels_of(file) == expected
  for (start, size) in [(5, 0), (916, 1), (917, 1), (900, 3000), (131 * 127 - 1, 1)] {
    expect pixels_of(file, start, size) == expected[start..start + size]
  }
}

test "flagged pixels have no count" {
  expect pixels_of(write(3, [-1, -2, 0])) == [none, none, 0.0]
  expect pixels_of(write(2, [65_535, 65_534], Style { pixel_type: :uint16 })) == [none, 65_534.0]
  expect pixels_of(write(2, [0xffff_ffff, 1 << 31], Style { pixel_type: :uint32 }))
    == [none, 2_147_483_648.0]

  floats = [F32.nan(), F32.infinity(), -1.5].map(pixel => Int(pixel.bits()))
  expect pixels_of(write(3, floats, Style { pixel_type: :float32 })) == [none, none, -1.5]
}

fn problem_with_tag(tag: Int, value: Int) -> Problem? {
  _ = pixels_of(write(2, [1, 2, 3, 4], Style { overrides: [(tag, value)] })) catch e { return e }
  none
}

test problem_with_tag {
  259, 5           => :compressed
  322, 16          => :tiled
  277, 3           => :unusual_pixels
  258, 8           => :unusual_pixels
  256, 0           => :damaged
  256, 1           => :damaged
  256, 3           => :damaged
  278, 0           => :damaged
  278, 1           => :damaged
  257, 0xffff_ffff => :truncated
  273, 1000        => :truncated
  273, 6           => :damaged
  273, 9           => :damaged
  305, 1           => none
}

test "a stack of images isn't taken for its first" {
  var file = write(1, [1])
  file[file.size - 4] = 8
  expect pixels_of(file) fails :several_images
}

test "a file that's cut anywhere is refused" {
  file = write(2, [1, 2, 3, 4, 5, 6], Style { rows_per_strip: 1 })
  for size in 0..8 { expect pixels_of(file[..size]) fails :not_tiff }
  for size in 8..file.size { expect pixels_of(file[..size]) fails :truncated }
}

test "a damaged file is refused, or has as many pixels as it says" {
  file = write(2, [1, 2, 3, 4, 5, 6], Style { rows_per_strip: 2 })
  for at in 0..file.size {
    for byte in [u8(0), 1, 2, 3, 4, 16, 255] {
      var damaged = copy file
      damaged[at] = byte
      _ = pixels_of(damaged) catch _ { continue }
    }
  }
}

// A damaged sample format may be taken for another, so this doesn't decode the pixels.
fn stored_bytes(file: [u8]) -> List<u8> {
  layout = read_layout(file.size, (at, edit buffer) => read_from(file, at, edit buffer))
  var bytes = List.filled(Int(layout.width) * layout.height * layout.pixel_type.size(), u8(0))
  layout.read_pixels(0, edit bytes, (at, edit part) => read_from(file, at, edit part))
  bytes
}

test "in a file with no spare bytes, no damaged byte makes other bytes pass for its pixels" {
  style = Style { order: each(:little, :big), rows_per_strip: each(1, 2, 3) }
  file = write(2, [1, 2, 3, 4, 5, 6], style)
  expected = stored_bytes(file)
  for at in 0..file.size {
    if 8 <= at < 8 + expected.size { continue }
    for byte in 0..256 {
      var damaged = copy file
      damaged[at] = u8(byte)
      found = stored_bytes(damaged) catch _ { continue }
      expect found == expected
    }
  }
}
