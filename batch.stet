// Samples a segment at many pixels side by side.
//
// A ribbon has only two or three pixels in a row, too few to fill a vector. So the pixels of
// several rows are gathered first.

import ./outline { Span }
import ./segment { Sample, Segment }

// A sample is one long chain of steps, so two vectors of 8 at a time keep the processor busier.
const lanes = 16
pub const capacity = 256

// This leaves room for a row in a pixel's 32-bit index.
const max_row_start = 1 << 31

// The pixels that have been gathered, and once `sample` is called, what each of them sees. Entries
// from `size` on are leftovers. The arrays have room for a last vector that's only partly in use.
pub type Batch {
  pub readonly size: Int where 0 <= it <= capacity = 0,
  pub readonly pixels: [u32; capacity + lanes] = [0; capacity + lanes],
  pub readonly columns: [F32; capacity + lanes] = [0.0; capacity + lanes],
  pub readonly rows: [F32; capacity + lanes] = [0.0; capacity + lanes],
  coverages: [F32; capacity + lanes] = [0.0; capacity + lanes],
  depths: [F32; capacity + lanes] = [0.0; capacity + lanes],
  exposures: [F32; capacity + lanes] = [0.0; capacity + lanes],
}

pub fn Batch.new() -> Batch { Batch {} }

pub fn Batch.clear(edit self) { @size = 0 }

pub fn Batch.has_room(self, columns: Span) -> Bool {
  @size + columns.end - columns.start <= capacity
}

// Adds some of a row's pixels. `row_start` is the index of the row's first pixel.
pub inline fn Batch.gather(edit self, row: Int, row_start: Int, columns: Span) {
  require columns.start <= columns.end, @has_room(columns), 0 <= row_start <= max_row_start

  claim @follows(old self, row, row_start, columns)

  count = columns.end - columns.start
  for done in 0..count by lanes {
    (at, column) = (@size + done, columns.start + done)
    (first_pixel, first_column) = (u32(row_start + column), i32(column))
    for k in 0..lanes { @pixels[at + k] = first_pixel +% u32(k) }
    for k in 0..lanes { @columns[at + k] = F32(first_column +% i32(k)) }
    for k in 0..lanes { @rows[at + k] = F32(row) }
  }

  @size += count
}

pub spec fn Batch.has(self, pixel: Int) -> Bool {
  any i in 0..@size { @pixels[i] == pixel }
}

// Says that this batch has the pixels of an earlier one, and then the given ones.
pub spec fn Batch.follows(self, earlier: Batch, row: Int, row_start: Int, columns: Span) -> Bool {
  @size == earlier.size + columns.end - columns.start
    and @starts_with(earlier)
    and every i in earlier.size..@size {
      @holds(i, row, row_start, columns.start + i - earlier.size)
    }
}

spec fn Batch.starts_with(self, other: Batch) -> Bool {
  every i in 0..other.size {
    @pixels[i] == other.pixels[i]
      and identical(@columns[i], other.columns[i])
      and identical(@rows[i], other.rows[i])
  }
}

spec fn Batch.holds(self, index: Int, row: Int, row_start: Int, column: Int) -> Bool {
  0 <= index < capacity + lanes
    and @pixels[index] == row_start + column
    and identical(@columns[index], F32(column))
    and identical(@rows[index], F32(row))
}

pub simd fn Batch.sample(edit self, segment: Segment) {
  claim every i in 0..@size {
    identical(@get(i), segment.quick_sample(@columns[i], @rows[i]))
  }

  if segment.is_all_ribbon {
    for at in 0..@size by lanes {
      for k in 0..lanes {
        @put(at + k, segment.sample_ribbon(@columns[at + k], @rows[at + k]))
      }
    }
  } else {
    for at in 0..@size by lanes {
      for k in 0..lanes {
        @put(at + k, segment.sample(@columns[at + k], @rows[at + k]))
      }
    }
  }
}

pub inline fn Batch.get(self, index: Size) -> Sample {
  require index < @size

  Sample { coverage: @coverages[index], depth: @depths[index], exposure: @exposures[index] }
}

inline fn Batch.put(edit self, index: Int, sample: Sample) {
  @coverages[index] = sample.coverage
  @depths[index] = sample.depth
  @exposures[index] = sample.exposure
}
