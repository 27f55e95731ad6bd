// Samples a segment at many pixels side by side.
//
// A ribbon has only two or three pixels in a row, too few to fill a vector. So the pixels of
// several rows are gathered first.

import ./outline { Span }
import ./segment { Sample, Segment }

const lanes = 8
pub const capacity = 256

// This leaves room for a row in a pixel's 32-bit index.
const max_row_start = 1 << 31

// The pixels that have been gathered, and once `sample` is called, what each of them sees. Entries
// from `size` on are leftovers. The arrays have room for a last vector that's only partly in use.
pub type Batch {
  pub readonly size: Int where 0 <= it <= capacity = 0,
  pub readonly pixels: [u32; capacity + lanes] = [0; capacity + lanes],
  columns: [F32; capacity + lanes] = [0.0; capacity + lanes],
  rows: [F32; capacity + lanes] = [0.0; capacity + lanes],
  coverages: [F32; capacity + lanes] = [0.0; capacity + lanes],
  depths: [F32; capacity + lanes] = [0.0; capacity + lanes],
  exposures: [F32; capacity + lanes] = [0.0; capacity + lanes],
}

pub fn Batch.new() -> Batch { Batch {} }

pub fn Batch.clear(edit self) { @size = 0 }

pub fn Batch.has_room(self, columns: Span) -> Bool {
  @size + columns.end - columns.start <= capacity
}

// Adds some of a row's pixels. `row_start` is the index of the row's first pixel.
pub inline fn Batch.gather(edit self, row: Int, row_start: Int, columns: Span) {
  require columns.start <= columns.end, @has_room(columns), 0 <= row_start <= max_row_start

  claim @size == old @size + columns.end - columns.start
  claim every i in 0..old @size { @pixels[i] == (old @pixels)[i] }
  claim every i in old @size..@size { @pixels[i] == row_start + columns.start + (i - old @size) }

  count = columns.end - columns.start
  for done in 0..count by lanes {
    invariant every i in 0..@size { @pixels[i] == (old @pixels)[i] }
    invariant every i in @size..@size + done {
      @pixels[i] == row_start + columns.start + (i - @size)
    }

    (at, column) = (@size + done, columns.start + done)
    (first_pixel, first_column) = (u32(row_start + column), F32(column))
    for k in 0..lanes { @pixels[at + k] = first_pixel +% u32(k) }
    for k in 0..lanes { @columns[at + k] = first_column + F32(k) }
    for k in 0..lanes { @rows[at + k] = F32(row) }
  }

  @size += count
}

pub simd fn Batch.sample(edit self, segment: Segment) {
  claim every i in 0..@size { @get(i).depth > 0.0 }

  if segment.is_all_ribbon {
    for i in 0..@size.round_up(lanes) { @put(i, segment.sample_ribbon(@columns[i], @rows[i])) }
  } else {
    for i in 0..@size.round_up(lanes) { @put(i, segment.sample(@columns[i], @rows[i])) }
  }
}

pub inline fn Batch.get(self, index: Size) -> Sample {
  require index < @size

  Sample { coverage: @coverages[index], depth: @depths[index], exposure: @exposures[index] }
}

inline fn Batch.put(edit self, index: Int, sample: Sample) {
  @coverages[index] = sample.coverage
  @depths[index] = sample.depth
  @exposures[index] = sample.exposure
}
