// Which pixels a section should have, and what its extremes say about those that it leaves out.
part of sections

// What a section was made from. The mask and the background are those of its own pixels.
pub spec data Source {
  view: View,
  details: List<Detail>,
  start: Int,
  mask: List<F32>,
  backgrounds: List<F32>,
}

pub spec fn Source.end(self) -> Int { @start + @mask.size }

pub spec fn Source.reads(self, bin: u16) -> Bool { @details.get(bin) is some(:mean | :full) }

pub spec fn Source.pixels(self, bin: u16) -> [Pixel] {
  range_list(@start, @end()).flat_map(index => @pixel_if_in(index, bin))
}

pub spec fn Source.pixel_if_in(self, index: Int, bin: u16) -> [Pixel] {
  opaque

  if not (0 <= index <= Int.max_value()) { return [] }
  ray = @view.geometry.ray(@view.width, index)
  mask = @mask.get(index - @start) else return []
  background = @backgrounds.get(index - @start) else return []
  if mask != 0.0 or background.is_nan() { return [] }
  if bin == no_bin or @view.axis.bin_of(ray.q) != bin { return [] }
  [Pixel { index, weight: ray.weight, background }]
}

pub spec fn Source.is_part_of(self, view: View, details: [Detail], start: Int, end: Int) -> Bool {
  identical(@view, view)
    and @details == details
    and @start == start
    and @end() == end
    and @backgrounds.size == @mask.size
}

spec fn Source.is_bounded_by(self, detail: Detail, extremes: Extremes?) -> Bool {
  every index in @start..@end() {
    every bin: u16 {
      every pixel in @pixel_if_in(index, bin) {
        if @details.get(bin) == detail { bounds(extremes, pixel.weight, pixel.background) }
      }
    }
  }
}

spec fn bounds(extremes: Extremes?, weight: F32, background: F32) -> Bool {
  extremes is some(worst)
    and not (weight > worst.weight or background.abs() > worst.background)
    and worst.weight >= 0.0
    and worst.background >= 0.0
}

// The prover can't follow a cosine, so it doesn't know that no weight is negative.
pub spec fn Source.stays_in_range(
  self,
  detail: Detail,
  kind: PixelType,
  scales: Scales,
  lowest: F32,
) -> Bool {
  every index in @start..@end() {
    every bin: u16 {
      every pixel in @pixel_if_in(index, bin) {
        if @details.get(bin) == detail and pixel.weight >= 0.0 {
          stays_in_range(pixel, kind, scales, lowest)
        }
      }
    }
  }
}

// Whether, whatever the pixel counts, it doesn't overflow and its intensity is `lowest` or more.
spec fn stays_in_range(pixel: Pixel, kind: PixelType, scales: Scales, lowest: F32) -> Bool {
  opaque

  every bits: u32 {
    if not kind.is_flagged(bits) {
      intensity = correction.intensity(kind.count(bits), pixel.background, pixel.weight, scales)
      variance = correction.variance(kind.count(bits), pixel.background, pixel.weight, scales)
      intensity.is_finite() and variance.is_finite() and intensity >= lowest
    }
  }
}
