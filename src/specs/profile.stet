// What a profile is claimed to be, in terms of the whole image.
part of profile

// Whether the sections follow one another from the image's first pixel up to `end`.
pub spec fn cover(parts: [Section], view: View, details: [Detail], end: Int) -> Bool {
  (parts.last()?.source.end() else 0) == end and every index, section in parts {
    start = if index == 0 { 0 } else { parts[index - 1].source.end() }
    section.source.is_part_of(view, details, start, section.source.end())
  }
}

pub spec fn Detector.source(self) -> Source { joined(@sections, @view, @details) }

spec fn joined(parts: [Section], view: View, details: [Detail]) -> Source {
  mask = parts.flat_map(section => section.source.mask)
  backgrounds = parts.flat_map(section => section.source.backgrounds)
  Source { view, details, start: 0, mask, backgrounds }
}

// Whether each read so far gave the bytes that the image has there.
spec fn was_read_from(image: [u8], kind: PixelType) -> Bool {
  every read_pixels(start, bytes, _) returned _ { appears_at(image, bytes, start * kind.size()) }
}

spec fn unflagged(pixels: [bands.Pixel], image: [u8], kind: PixelType) -> Int {
  pixels.count(pixel => kind.count_at(image, pixel.index) is not none)
}

spec fn is_mean_of(bin: Bin, sums: Sums) -> Bool {
  bin.pixels == sums.pixels
    and if bin.intensity is some(intensity) {
      bin.pixels != 0 and identical(intensity.mean, sums.intensity / F64(bin.pixels))
    } else {
      bin.pixels == 0
    }
}

spec data Picture { bytes: [u8], kind: PixelType, scales: Scales }

spec fn Picture.sums(self, added: [Band], details: [Detail], bin: Int) -> Sums {
  band = added.last() else return Sums {}
  @in_slots(band).with_band(@sums(added[..added.size - 1], details, bin), bin, band, details)
}

spec fn Picture.in_slots(self, band: Band) -> Exposed {
  Exposed { slots: bytes_of(band.spans, @bytes, @kind), kind: @kind, scales: @scales }
}

spec fn bands_in(parts: [Section]) -> [Band] { parts.flat_map(section => section.bands) }

spec fn bytes_of(spans: [Span], image: [u8], kind: PixelType) -> [u8] {
  spans.flat_map(span => {
    end = (span.start + span.size) * kind.size()
    if end <= image.size { image[span.start * kind.size()..end] } else { [] }
  })
}

spec fn are_inside(spans: [Span], image: [u8], kind: PixelType) -> Bool {
  every span in spans { (span.start + span.size) * kind.size() <= image.size }
}

pub spec fn Profile.mean(self, bin: Int) -> F64? { (try @bins.get(bin)).intensity?.mean }

pub spec fn Profile.background(self, bin: Int) -> F64? {
  (try @bins.get(bin)).intensity?.background
}

// A ring's noise can only come from bins with at least two pixels.
pub spec fn Profile.noise(self, bin: Int) -> F64? {
  found = try @bins.get(bin)
  if found.pixels >= 2 { found.intensity?.noise } else { none }
}
