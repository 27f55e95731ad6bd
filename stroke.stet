// What one cable puts in each pixel.
//
// Neighboring segments overlap at their join, so that none is skipped. A stroke keeps just one of
// their samples for each pixel, so that none is painted twice.

import ./segment { Sample }

pub data Mark { pixel: u32, sample: Sample }

// `slots` has the place of each pixel's mark. An entry only counts if that mark names the pixel
// back, so starting the next cable needn't reset them.
pub type Stroke { pub readonly marks: List<Mark>, slots: List<u32> }
  // So no two marks have the same pixel.
  claim every i in 0..@marks.size {
    @marks[i].pixel < @slots.size and @slots[@marks[i].pixel] == i
  }

pub fn Stroke.new(pixel_count: Size) -> Stroke {
  Stroke { marks: [], slots: List.filled(pixel_count, u32(0)) }
}

pub fn Stroke.clear(edit self) { @marks.clear() }

// Offers a segment's sample of a pixel whose background is at `background_depth`.
pub inline fn Stroke.add(edit self, pixel: u32, sample: Sample, background_depth: F32) {
  // A hidden sample is never kept, and a visible one's pixel is never skipped or marked twice.
  claim if not (sample.depth < background_depth) { identical(@marks, old @marks) }
  claim if sample.coverage > 0.0 and sample.depth < background_depth {
    any mark in @marks {
      mark.pixel == pixel and not (mark.sample.coverage < sample.coverage)
    }
  }

  claim every i in 0..(old @marks).size {
    i < @marks.size and @marks[i].pixel == (old @marks)[i].pixel
  }

  claim every i in 0..@marks.size {
    identical(@marks[i], Mark { pixel, sample })
      or (i < old @marks.size and identical(@marks[i], (old @marks)[i]))
  }

  claim every i in 0..@marks.size {
    every j in 0..i { @marks[i].pixel != @marks[j].pixel }
  }

  if not ((sample.coverage > 0.0) & (sample.depth < background_depth)) { return }

  slot = @slots[pixel]
  if slot < @marks.size and @marks[slot].pixel == pixel {
    if is_better(sample, @marks[slot].sample) { @marks[slot].sample = sample }
  } else {
    @slots[pixel] = u32(@marks.size)
    @marks.push(Mark { pixel, sample })
  }
}

// At a join, the segment that the pixel lies beside covers more of it than the other's round end
// does. Inside a tube both cover all of it, and the nearer is the tube's surface.
inline fn is_better(new: Sample, kept: Sample) -> Bool {
  new.coverage > kept.coverage or (new.coverage == kept.coverage and new.depth < kept.depth)
}
