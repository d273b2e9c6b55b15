part of sections

spec fn has_the_pixels_of(stretch: Stretch, source: Source) -> Bool {
  stretch.start == source.start
    and stretch.map.bins.size == source.mask.size
    and every index in source.start..source.end() {
      every bin: u16 {
        identical(stretch.pixel_if_in(index, bin), source.pixel_if_in(index, bin))
      }
    }
}

proof fn keeps_the_bins_it_reads(
  source: Source,
  whole: Stretch,
  kept: Stretch,
  bin: u16,
  done: Int,
) {
  require has_the_pixels_of(whole, source), 0 <= done <= source.mask.size
  require kept.start == whole.start, identical(kept.backgrounds, whole.backgrounds)
  require identical(kept.map.weights, whole.map.weights)
  require every i, had in whole.map.bins {
    kept.map.bins.get(i) == if source.reads(had) { had } else { no_bin }
  }

  spec indexes = range_list(source.start, source.start + done)
  spec expected = indexes.flat_map(index => source.pixel_if_in(index, bin))
  claim identical(kept.pixels_among(indexes, bin), if source.reads(bin) { expected } else { [] })

  if done > 0 {
    keeps_the_bins_it_reads(source, whole, kept, bin, done - 1)
    prove indexes == range_list(source.start, source.start + done - 1) + [source.start + done - 1]
  }
}
