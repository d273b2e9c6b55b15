// Reads uncompressed grayscale TIFF images in parts, so that pixels stay in the cache.
//
// A `read` function fills a buffer from an offset in the file, and returns how many bytes it got.
must not panic

import cursor { ByteOrder }
import ./pixel_type { PixelSize, PixelType }

pub table Problem | message: Str {
  not_tiff        | "isn't a TIFF image"
  truncated       | "is cut short"
  damaged         | "has a damaged TIFF directory"
  compressed      | "is compressed, and only uncompressed TIFF can be read"
  tiled           | "is stored in tiles, and only strips can be read"
  several_images  | "holds more than one image"
  unusual_pixels  | "isn't grayscale, with pixels of type uint16, uint32, int32 or float32"
}

// Pixels that follow one another in the file, from `offset` on. Adjacent strips make one extent.
data Extent { start: Size, end: Size, offset: u32 }

pub type Layout {
  pub readonly width: u32,
  pub readonly height: u32,
  pub readonly pixel_type: PixelType,
  order: ByteOrder,
  extents: List<Extent>,
}

table Tag           | number: u16 {
  width             | 256
  height            | 257
  bits_per_sample   | 258
  compression       | 259
  strip_offsets     | 273
  samples_per_pixel | 277
  rows_per_strip    | 278
  strip_sizes       | 279
  tile_width        | 322
  sample_format     | 339
}

const entry_size = 12

// Some of the file's bytes.
data Region { start: Int, end: Int }

// `regions` are where it was read from.
type Directory { order: ByteOrder, values: Map<Tag, List<u32>>, regions: List<Region> }

pub fn read_layout<E>(file_size: Size, read: fn(Int, edit [u8]) -> Int fails E) -> Layout {
  directory = read_directory(file_size, read)
  if directory.number(:compression, default: 1) != 1 { fail Problem.compressed }
  if directory.values.has(:tile_width) { fail Problem.tiled }
  kind = directory.pixel_type()
  (width, height) = (directory.number(:width), directory.number(:height))
  if width == 0 or height == 0 { fail Problem.damaged }

  // Callers allocate memory for each pixel, so a small file mustn't pass for a huge image.
  row_size = Int(width) * kind.size()
  if row_size > file_size / height { fail Problem.truncated }

  extents = directory.extents(width, height, kind.size(), file_size)
  if any_overlap(directory.regions + extents.map(extent => extent.region(kind.size()))) {
    fail Problem.damaged
  }

  Layout { width, height, pixel_type: kind, order: directory.order, extents }
}

fn Extent.region(self, pixel_size: PixelSize) -> Region {
  Region { start: @offset, end: @offset + (@end - @start) * pixel_size }
}

fn any_overlap(take regions: List<Region>) -> Bool {
  regions.sort_by(region => region.start)
  for index in 1..regions.size {
    if regions[index].start < regions[index - 1].end { return true }
  }

  false
}

fn read_directory<E>(file_size: Size, read: fn(Int, edit [u8]) -> Int fails E) -> Directory {
  if file_size < 8 { fail Problem.not_tiff }
  var regions = List<Region>()
  header = read_bytes(0, 8, file_size, edit regions, read)
  order: ByteOrder = match header {
    ['I', 'I', 42, 0, ..] => :little
    ['M', 'M', 0, 42, ..] => :big
    else => fail Problem.not_tiff
  }

  start = Int(load32(header, 4, order))
  count = Int(load16(read_bytes(start, 2, file_size, edit regions, read), 0, order))
  entries = read_bytes(start + 2, count * entry_size + 4, file_size, edit regions, read)
  if load32(entries, count * entry_size, order) != 0 { fail Problem.several_images }

  var values = Map<Tag, List<u32>>()
  for index in 0..count {
    entry = entries[index * entry_size..(index + 1) * entry_size]
    tag = Tag.all.first_where(known => known.number == load16(entry, 0, order)) else continue
    if values.has(tag) { fail Problem.damaged }
    values[tag] = read_values(entry, order, file_size, edit regions, read)
  }

  Directory { order, values, regions }
}

// An entry has a tag, a type, a count, and then the values if they fit, or else their offset.
fn read_values<E>(
  entry: [u8],
  order: ByteOrder,
  file_size: Size,
  edit regions: List<Region>,
  read: fn(Int, edit [u8]) -> Int fails E,
) -> List<u32> {
  require entry.size == entry_size

  is_short = match load16(entry, 2, order) {
    3 => true
    4 => false
    else => fail Problem.damaged
  }

  count = Int(load32(entry, 4, order))
  size = if is_short { 2 * count } else { 4 * count }
  bytes = if size <= 4 {
    copy entry[8..8 + size]
  } else {
    read_bytes(load32(entry, 8, order), size, file_size, edit regions, read)
  }

  List.filled_by(count, i => {
    if is_short { u32(load16(bytes, 2 * i, order)) } else { load32(bytes, 4 * i, order) }
  })
}

fn read_bytes<E>(
  offset: Size,
  size: Size,
  file_size: Size,
  edit regions: List<Region>,
  read: fn(Int, edit [u8]) -> Int fails E,
) -> List<u8> {
  claim if succeeds { result.size == size }

  if offset + size > file_size { fail Problem.truncated }
  var bytes = List.filled(size, u8(0))
  if read(offset, edit bytes) != size { fail Problem.truncated }
  regions.push(Region { start: offset, end: offset + size })
  bytes
}

inline fn load16(bytes: [u8], at: Size, order: ByteOrder) -> u16 {
  require at + 2 <= bytes.size

  if order is :little { bytes.load_le16(at) } else { bytes.load_be16(at) }
}

inline fn load32(bytes: [u8], at: Size, order: ByteOrder) -> u32 {
  require at + 4 <= bytes.size

  if order is :little { bytes.load_le32(at) } else { bytes.load_be32(at) }
}

fn Directory.number(self, tag: Tag, default: u32? = none) -> u32 {
  values = @values.get(tag) else return (default else fail Problem.damaged)
  [value] = values else fail Problem.damaged
  value
}

fn Directory.pixel_type(self) -> PixelType {
  if @number(:samples_per_pixel, default: 1) != 1 { fail Problem.unusual_pixels }
  match (@number(:bits_per_sample, default: 1), @number(:sample_format, default: 1)) {
    (16, 1) => :uint16
    (32, 1) => :uint32
    (32, 2) => :int32
    (32, 3) => :float32
    else => fail Problem.unusual_pixels
  }
}

fn Directory.extents(
  self,
  width: u32,
  height: u32,
  pixel_size: PixelSize,
  file_size: Size,
) -> List<Extent> {
  offsets = @values.get(:strip_offsets) else fail Problem.damaged
  sizes = @values.get(:strip_sizes) else fail Problem.damaged
  if sizes.size != offsets.size { fail Problem.damaged }
  rows_per_strip = @number(:rows_per_strip, default: height)

  var extents = List<Extent>(), rows_left = height, last_end = -1
  for strip, offset in offsets {
    rows = min(rows_left, rows_per_strip)
    rows_left -= rows
    pixels = u32.of(u64(rows) * width) else fail Problem.damaged
    size = u32.of(Int(pixels) * pixel_size) else fail Problem.damaged
    if size == 0 or size > sizes[strip] { fail Problem.damaged }

    // Only a last strip with fewer rows may be padded. Otherwise the image's width is wrong.
    if size < sizes[strip] and (rows == rows_per_strip or strip == 0) { fail Problem.damaged }
    end = Int(offset) + size
    if end > file_size { fail Problem.truncated }

    start_pixel = extents.last()?.end else 0
    end_pixel = Size.of(start_pixel + pixels) else fail Problem.damaged
    if offset == last_end and not extents.is_empty() {
      extents[extents.size - 1].end = end_pixel
    } else {
      extents.push(Extent { start: start_pixel, end: end_pixel, offset })
    }

    last_end = end
  }

  if rows_left > 0 { fail Problem.damaged }
  extents
}

// Fills `bytes` with as many pixels as fit, from `start` on, and makes them little-endian.
pub fn Layout.read_pixels<E>(
  self,
  start: Size,
  edit bytes: [u8],
  read: fn(Int, edit [u8]) -> Int fails E,
) fails E | Problem {
  pixel_size = @pixel_type.size()
  wanted = bytes.size / pixel_size
  var done: Size = 0
  while done < wanted {
    pixel = start + done
    extent = @extent_with(pixel) else fail Problem.truncated
    end = min(extent.end - start, wanted)
    offset = extent.offset + (pixel - extent.start) * pixel_size
    edit part = bytes[done * pixel_size..end * pixel_size]
    if read(offset, edit part) != part.size { fail Problem.truncated }
    done = end
  }

  if @order is :big { swap_byte_order(@pixel_type, edit bytes) }
}

inline fn Layout.extent_with(self, pixel: Int) -> Extent? {
  extent = try @extents.get(@extents.partition_point(earlier => earlier.end <= pixel))
  if extent.start <= pixel < extent.end { extent } else { none }
}

simd fn swap_byte_order(kind: PixelType, edit bytes: [u8]) {
  if kind is :uint16 {
    for i in 0..bytes.size / 2 { bytes.store_le16(2 * i, bytes.load_be16(2 * i)) }
  } else {
    for i in 0..bytes.size / 4 { bytes.store_le32(4 * i, bytes.load_be32(4 * i)) }
  }
}
