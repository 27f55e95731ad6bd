// Gathers one cable's runs in all of a tile's pixels.

import ./run { Run, offered }
import ./segment { Sample }

part proofs/stroke

pub data Mark { pixel: u32, run: Run }

// `slots` has the index of each pixel's latest mark. An entry only counts if that mark names the
// pixel back, so starting the next cable needn't reset them.
pub type Stroke { pub readonly marks: List<Mark>, slots: List<Size> }
  claim every i, mark in @marks {
    mark.pixel < @slots.size
      and mark.run.first_segment <= mark.run.last_segment
      and i <= @slots[mark.pixel] < @marks.size
      and @marks[@slots[mark.pixel]].pixel == mark.pixel
      and @marks[@slots[mark.pixel]].run.last_segment >= mark.run.last_segment
  }

  claim every mark in @marks { 0.0 < mark.run.sample.depth < F32.infinity() }

pub fn Stroke.new(pixel_count: Size) -> Stroke {
  claim result.pixel_count() == pixel_count and result.marks.is_empty()

  Stroke { marks: [], slots: List.filled(pixel_count, 0) }
}

pub spec fn Stroke.pixel_count(self) -> Int { @slots.size }

pub spec fn Stroke.runs_in(self, pixel: Int) -> [Run] { runs_among(@marks, pixel) }

pub proof fn each_mark_is_a_run(stroke: Stroke) {
  claim every mark in stroke.marks {
    mark.pixel < stroke.pixel_count()
      and any run in stroke.runs_in(mark.pixel) { identical(run, mark.run) }
  }
}

pub spec fn runs_among(marks: [Mark], pixel: Int) -> [Run] {
  marks.filter(mark => mark.pixel == pixel).map(mark => mark.run)
}

pub fn Stroke.clear(edit self) { @marks.clear() }

// Offers a segment's sample of a pixel whose background is at `background_depth`. Segments are
// offered in order, and neighbors have consecutive numbers.
pub inline fn Stroke.add(
  edit self,
  pixel: u32,
  segment: Size,
  sample: Sample,
  background_depth: F32,
) {
  proved require pixel < @pixel_count()
  proved require if sample.coverage > 0.0 { sample.depth > 0.0 }

  claim identical(
    @runs_in(pixel),
    offered((old self).runs_in(pixel), segment, sample, background_depth),
  )

  claim every other in 0..@pixel_count() {
    other == pixel or identical(@runs_in(other), (old self).runs_in(other))
  }

  claim @pixel_count() == old @pixel_count()

  // The runs above say nothing of the order between one pixel's marks and another's.
  claim every i in 0..old @marks.size {
    i < @marks.size and @marks[i].pixel == (old @marks)[i].pixel
  }

  if not (sample.coverage > 0.0) { return }

  is_in_front = sample.depth < background_depth
  slot = @slots[pixel]
  is_marked = slot < @marks.size and @marks[slot].pixel == pixel
  spec before = @marks
  proof if is_marked { latest_is_last(before, slot) } else { unmarked_has_none(before, pixel) }

  if is_marked and segment <= @marks[slot].run.last_segment + 1 {
    // A hidden segment carries the run on too, or its two neighbors would both be drawn.
    edit mark = @marks[slot]
    mark.run.last_segment = max(mark.run.last_segment, segment)
    if is_in_front and is_better(sample, mark.run.sample) { mark.run.sample = sample }
    proof editing_latest(before, @marks, slot)
  } else if is_in_front {
    if is_marked { @marks[slot].run.has_overlap = true }
    proof if is_marked { editing_latest(before, @marks, slot) }
    @slots[pixel] = @marks.size
    run = Run { first_segment: segment, last_segment: segment, sample, has_overlap: is_marked }
    @marks.push(Mark { pixel, run })
  }
}

// At a join, the segment that the pixel lies beside covers more of it than the other's round end
// does. Inside a tube both cover all of it, and the nearer is the tube's surface.
inline fn is_better(new: Sample, kept: Sample) -> Bool {
  new.coverage > kept.coverage or (new.coverage == kept.coverage and new.depth < kept.depth)
}
