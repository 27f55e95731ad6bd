// Samples a segment at many pixels side by side.
//
// A ribbon has only two or three pixels in a row, too few to fill a vector. So the pixels of
// several rows are gathered first.

import ./outline { Span }
import ./segment { Sample, Segment }

const lanes = 8
const capacity = 256

// The pixels that have been gathered, and once `sample` is called, what each of them sees. Entries
// from `size` on are leftovers. The arrays have room for a last vector that's only partly in use.
pub type Batch {
  pub readonly size: Int where 0 <= it <= capacity = 0,
  pub readonly pixels: [u32; capacity + lanes] = [0; capacity + lanes],
  columns: [F32; capacity + lanes] = [0.0; capacity + lanes],
  rows: [F32; capacity + lanes] = [0.0; capacity + lanes],
  coverages: [F32; capacity + lanes] = [0.0; capacity + lanes],
  depths: [F32; capacity + lanes] = [0.0; capacity + lanes],
  exposures: [F32; capacity + lanes] = [0.0; capacity + lanes],
}

pub fn Batch.new() -> Batch { Batch {} }

pub fn Batch.clear(edit self) { @size = 0 }

pub fn Batch.is_full(self) -> Bool { @size == capacity }

// Adds as many of a row's pixels as will fit, and returns how many that is. `row_start` is the
// index of the row's first pixel.
pub inline fn Batch.gather(edit self, row: Int, row_start: Int, columns: Span) -> Int {
  count = min(columns.end - columns.start, capacity - @size)
  for done in 0..count by lanes {
    (at, column) = (@size + done, columns.start + done)
    (first_pixel, first_column) = (u32(row_start + column), F32(column))
    for k in 0..lanes { @pixels[at + k] = first_pixel +% u32(k) }
    for k in 0..lanes { @columns[at + k] = first_column + F32(k) }
    for k in 0..lanes { @rows[at + k] = F32(row) }
  }

  @size += count
  count
}

pub simd fn Batch.sample(edit self, segment: Segment) {
  if segment.is_all_ribbon {
    for i in 0..@size.round_up(lanes) { @put(i, segment.sample_ribbon(@columns[i], @rows[i])) }
  } else {
    for i in 0..@size.round_up(lanes) { @put(i, segment.sample(@columns[i], @rows[i])) }
  }
}

pub inline fn Batch.get(self, index: Int) -> Sample {
  Sample { coverage: @coverages[index], depth: @depths[index], exposure: @exposures[index] }
}

inline fn Batch.put(edit self, index: Int, sample: Sample) {
  @coverages[index] = sample.coverage
  @depths[index] = sample.depth
  @exposures[index] = sample.exposure
}
