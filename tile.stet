// A tile is a few whole rows of the picture. This finds a cable's runs in one.

import ./batch { Batch, capacity }
import ./camera { Side }
import ./outline { Span }
import ./run { Run, Spot, offered, runs_of, seen }
import ./segment { Sample }
import ./strand { Part, Strand }
import ./stroke { Stroke }

part proofs/tile

pub const tile_height = 16

// A tile's pixels are numbered from its own top left, and `depths` has just those.
pub data Tile { rows: Span, width: Side, depths: [F32] }

pub spec fn Tile.is_valid(self) -> Bool {
  @rows.end - @rows.start <= tile_height and @depths.size == (@rows.end - @rows.start) * @width
}

pub inline fn Tile.spot(self, pixel: Size) -> Spot {
  require pixel < @depths.size

  claim never panics

  Spot { column: pixel % @width, row: @rows.start + pixel / @width, depth: @depths[pixel] }
}

// Says that a part's outline has none of the rows from `top` up to `bottom`.
pub spec fn misses(part: Part, top: Int, bottom: Int) -> Bool {
  part.outline.rows.end <= top or bottom <= part.outline.rows.start
}

// Says that the stroke has the runs of a strand's first `count` parts, in each of the tile's
// pixels.
pub spec fn Tile.has_runs(self, stroke: Stroke, strand: Strand, count: Int) -> Bool {
  stroke.pixel_count() == @depths.size and every pixel in 0..@depths.size {
    identical(stroke.runs_in(pixel), runs_of(strand, count, @spot(pixel)))
  }
}

// Replaces the stroke's runs with the strand's. Only its parts from `first` to `last` reach the
// tile.
pub inline fn Tile.find_runs(
  self,
  edit stroke: Stroke,
  edit batch: Batch,
  strand: Strand,
  first: Size,
  last: Size,
) {
  proved require @is_valid() and batch.size == 0 and stroke.pixel_count() == @depths.size
  proved require first <= last < strand.parts.size
  proved require every number, part in strand.parts {
    part.outline.columns.end <= @width
      and (first <= number <= last or misses(part, @rows.start, @rows.end))
  }

  claim batch.size == 0 and @has_runs(stroke, strand, strand.parts.size)

  stroke.clear()
  proof skipping(self, strand, 0, first)
  for number in first..last + 1 {
    // The parts before this one are all in the stroke.
    invariant batch.size == 0 and @has_runs(stroke, strand, number)

    @add_part(edit stroke, edit batch, strand, number)
  }

  proof skipping(self, strand, last + 1, strand.parts.size)
}

// Adds a part's samples to the stroke. The batch is empty before and after.
inline fn Tile.add_part(
  self,
  edit stroke: Stroke,
  edit batch: Batch,
  strand: Strand,
  number: Size,
) {
  proved require @is_valid() and batch.size == 0
  proved require number < strand.parts.size and strand.parts[number].outline.columns.end <= @width
  proved require @has_runs(stroke, strand, number)

  claim batch.size == 0 and @has_runs(stroke, strand, number + 1)

  outline = strand.parts[number].outline
  for row in max(@rows.start, outline.rows.start)..min(@rows.end, outline.rows.end) {
    invariant @is_under_way(stroke, batch, strand, number, row, 0)

    columns = outline.columns_in(row)
    for start in columns.start..columns.end by capacity {
      invariant @is_under_way(stroke, batch, strand, number, row, start)

      some_columns = Span { start, end: min(start + capacity, columns.end) }
      if not batch.has_room(some_columns) { @drain(edit stroke, edit batch, strand, number) }
      spec before = batch
      batch.gather(row, (row - @rows.start) * @width, some_columns)
      proof gathering(self, stroke, before, batch, strand, number, row, some_columns)
    }
  }

  @drain(edit stroke, edit batch, strand, number)
  prove every pixel in 0..@depths.size {
    identical(stroke.runs_in(pixel), runs_of(strand, number + 1, @spot(pixel)))
  } by {
    pixel_is_inside(self, pixel)
  }
}

fn Tile.drain(self, edit stroke: Stroke, edit batch: Batch, strand: Strand, number: Size) {
  proved require number < strand.parts.size
  proved require @is_gathered(batch, strand, number) and @has_runs_partly(stroke, strand, number)

  claim batch.size == 0 and @has_runs_partly(stroke, strand, number)
  claim every pixel in 0..@depths.size {
    if (old batch).has(pixel) or @is_done(old stroke, strand, number, pixel) {
      @is_done(stroke, strand, number, pixel)
    }
  }

  batch.sample(strand.parts[number].segment)
  for index in 0..batch.size {
    invariant @has_runs_partly(stroke, strand, number)

    // The pixels before this one in the batch have had their samples.
    invariant every i in 0..index { @is_done(stroke, strand, number, batch.pixels[i]) }

    pixel = batch.pixels[index]
    prove identical(batch.get(index), seen(strand, number, @spot(pixel)))
    proof offering_twice(
      runs_of(strand, number, @spot(pixel)),
      number,
      batch.get(index),
      @depths[pixel],
    )
    stroke.add(pixel, number, batch.get(index), @depths[pixel])
  }

  batch.clear()
}
