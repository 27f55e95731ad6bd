// What one cable puts in each pixel.
//
// Neighboring segments overlap at their join, so that none is skipped. A stroke keeps just one
// sample from each run of neighbors that touch a pixel, so that none is painted twice. A cable that
// leaves the pixel and comes back, as one that's seen edge on does, gets another mark there.

import ./segment { Sample }

// The run is from its first segment that's in view to its last one so far. `is_shared` says that
// the cable has another mark in the pixel.
pub data Mark {
  pixel: u32,
  first_segment: Size,
  last_segment: Size,
  sample: Sample,
  is_shared: Bool,
}

// `slots` has the place of each pixel's latest mark. An entry only counts if that mark names the
// pixel back, so starting the next cable needn't reset them.
pub type Stroke { pub readonly marks: List<Mark>, slots: List<Size> }
  claim every mark in @marks {
    mark.pixel < @slots.size
      and mark.first_segment <= mark.last_segment
      and @slots[mark.pixel] < @marks.size
      and @marks[@slots[mark.pixel]].pixel == mark.pixel
      and @marks[@slots[mark.pixel]].last_segment >= mark.last_segment
  }

  claim every mark in @marks { 0.0 < mark.sample.depth < F32.infinity() }

pub fn Stroke.new(pixel_count: Size) -> Stroke {
  claim result.pixel_count() == pixel_count and result.marks.is_empty()

  Stroke { marks: [], slots: List.filled(pixel_count, 0) }
}

pub spec fn Stroke.pixel_count(self) -> Int { @slots.size }

pub fn Stroke.clear(edit self) { @marks.clear() }

// Offers a segment's sample of a pixel whose background is at `background_depth`. Segments are
// offered in order, and neighbors have consecutive numbers.
pub inline fn Stroke.add(
  edit self,
  pixel: u32,
  segment: Size,
  sample: Sample,
  background_depth: F32,
) {
  proved require pixel < @pixel_count()
  proved require if sample.coverage > 0.0 { sample.depth > 0.0 }

  spec is_seen = sample.coverage > 0.0 and sample.depth < background_depth
  spec is_join = (old @marks).any(mark => mark.pixel == pixel and segment <= mark.last_segment + 1)

  claim @pixel_count() == old @pixel_count()
  claim every i in 0..@marks.size {
    @marks[i].last_segment == segment
      or (i < old @marks.size and @marks[i].last_segment == (old @marks)[i].last_segment)
  }

  // A join is never marked twice, and a sample that's in view is never skipped.
  claim @marks.size == old @marks.size + if is_seen and not is_join { 1 } else { 0 }
  claim if is_seen {
    any mark in @marks {
      mark.pixel == pixel
        and mark.last_segment >= segment
        and not (mark.sample.coverage < sample.coverage)
    }
  }

  claim if sample.coverage > 0.0 and is_join {
    any mark in @marks { mark.pixel == pixel and mark.last_segment >= segment }
  }

  // Marks stay in their pixels and never shrink, and only a sample that's in view is ever kept.
  claim every i in 0..old @marks.size {
    @marks[i].pixel == (old @marks)[i].pixel
      and @marks[i].last_segment >= (old @marks)[i].last_segment
      and not (@marks[i].sample.coverage < (old @marks)[i].sample.coverage)
  }

  claim every i in 0..@marks.size {
    (is_seen and @marks[i].pixel == pixel and identical(@marks[i].sample, sample))
      or (i < old @marks.size and identical(@marks[i].sample, (old @marks)[i].sample))
  }

  if not (sample.coverage > 0.0) { return }

  is_in_front = sample.depth < background_depth
  slot = @slots[pixel]
  is_marked = slot < @marks.size and @marks[slot].pixel == pixel
  if is_marked and segment <= @marks[slot].last_segment + 1 {
    // A hidden segment carries the run on too, or its two neighbors would both be painted.
    edit mark = @marks[slot]
    mark.last_segment = max(mark.last_segment, segment)
    if is_in_front and is_better(sample, mark.sample) { mark.sample = sample }
  } else if is_in_front {
    if is_marked { @marks[slot].is_shared = true }
    @slots[pixel] = @marks.size
    @marks.push(Mark {
      pixel,
      first_segment: segment,
      last_segment: segment,
      sample,
      is_shared: is_marked,
    })
  }
}

// At a join, the segment that the pixel lies beside covers more of it than the other's round end
// does. Inside a tube both cover all of it, and the nearer is the tube's surface.
inline fn is_better(new: Sample, kept: Sample) -> Bool {
  new.coverage > kept.coverage or (new.coverage == kept.coverage and new.depth < kept.depth)
}
