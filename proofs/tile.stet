// How much of a part is in the stroke, while some of its pixels are still waiting in a batch.

part of tile

spec fn Tile.is_done(self, stroke: Stroke, strand: Strand, number: Int, pixel: Int) -> Bool {
  0 <= pixel < @depths.size
    and identical(stroke.runs_in(pixel), runs_of(strand, number + 1, @spot(pixel)))
}

// Each pixel has either had the part's sample, or is as it was before the part.
spec fn Tile.has_runs_partly(self, stroke: Stroke, strand: Strand, number: Int) -> Bool {
  stroke.pixel_count() == @depths.size and every pixel in 0..@depths.size {
    @is_done(stroke, strand, number, pixel)
      or identical(stroke.runs_in(pixel), runs_of(strand, number, @spot(pixel)))
  }
}

spec fn Tile.is_outlined(self, strand: Strand, number: Int, pixel: Int) -> Bool {
  0 <= pixel < @depths.size
    and 0 <= number < strand.parts.size
    and strand.parts[number].outline.has(@spot(pixel).column, @spot(pixel).row)
}

// The batch has only pixels of the part's outline, each with its own column and row.
spec fn Tile.is_gathered(self, batch: Batch, strand: Strand, number: Int) -> Bool {
  every i in 0..batch.size {
    @is_outlined(strand, number, batch.pixels[i])
      and identical(batch.columns[i], F32(@spot(batch.pixels[i]).column))
      and identical(batch.rows[i], F32(@spot(batch.pixels[i]).row))
  }
}

// Each of the outline's pixels before the given one is done, or is in the batch.
spec fn Tile.is_under_way(
  self,
  stroke: Stroke,
  batch: Batch,
  strand: Strand,
  number: Int,
  row: Int,
  column: Int,
) -> Bool {
  @has_runs_partly(stroke, strand, number)
    and @is_gathered(batch, strand, number)
    and every pixel in 0..@depths.size {
      spot = @spot(pixel)
      is_passed = spot.row < row or (spot.row == row and spot.column < column)
      if is_passed and @is_outlined(strand, number, pixel) {
        batch.has(pixel) or @is_done(stroke, strand, number, pixel)
      }
    }
}

pub proof fn pixel_is_inside(tile: Tile, pixel: Int) {
  require tile.is_valid(), 0 <= pixel < tile.depths.size

  spec spot = tile.spot(pixel)
  claim tile.rows.has(spot.row) and 0 <= spot.column < tile.width
  claim pixel == (spot.row - tile.rows.start) * tile.width + spot.column
}

proof fn gathering(
  tile: Tile,
  stroke: Stroke,
  before: Batch,
  after: Batch,
  strand: Strand,
  number: Int,
  row: Int,
  columns: Span,
) {
  require tile.is_valid(),
    tile.rows.start <= row < tile.rows.end,
    columns.start <= columns.end <= tile.width
  require 0 <= number < strand.parts.size
  require every column in columns.start..columns.end {
    strand.parts[number].outline.has(column, row)
  }

  require tile.is_under_way(stroke, before, strand, number, row, columns.start)
  require after.follows(before, row, (row - tile.rows.start) * tile.width, columns)

  claim tile.is_under_way(stroke, after, strand, number, row, columns.end)

  prove every pixel in 0..tile.depths.size {
    if tile.spot(pixel).row == row and columns.has(tile.spot(pixel).column) { after.has(pixel) }
  } by {
    prove after.pixels[before.size + tile.spot(pixel).column - columns.start] == pixel
  }
}

// So it does no harm if a pixel is in a batch twice.
proof fn offering_twice(runs: [Run], segment: Size, sample: Sample, depth: F32) {
  spec once = offered(runs, segment, sample, depth)
  claim identical(offered(once, segment, sample, depth), once)
}

// Parts that miss the tile change none of its pixels' runs.
pub proof fn skipping(tile: Tile, strand: Strand, from: Int, to: Int) {
  require tile.is_valid(), 0 <= from <= to <= strand.parts.size
  require every number in from..to { misses(strand.parts[number], tile.rows.start, tile.rows.end) }
  decreases to

  claim every pixel in 0..tile.depths.size {
    identical(runs_of(strand, to, tile.spot(pixel)), runs_of(strand, from, tile.spot(pixel)))
  } by {
    if from < to { skipping(tile, strand, from, to - 1) }
  }
}
