// How far a part has been traced, while some of its pixels are still waiting in a batch.

part of band

spec fn Band.is_done(self, stroke: Stroke, strand: Strand, number: Int, pixel: Int) -> Bool {
  0 <= pixel < @depths.size
    and identical(stroke.runs_in(pixel), runs_of(strand, number + 1, @spot(pixel)))
}

// Each pixel has either had the part's sample, or is as it was before the part.
spec fn Band.is_partly_traced(self, stroke: Stroke, strand: Strand, number: Int) -> Bool {
  stroke.pixel_count() == @depths.size and every pixel in 0..@depths.size {
    @is_done(stroke, strand, number, pixel)
      or identical(stroke.runs_in(pixel), runs_of(strand, number, @spot(pixel)))
  }
}

spec fn Band.is_outlined(self, strand: Strand, number: Int, pixel: Int) -> Bool {
  0 <= pixel < @depths.size
    and 0 <= number < strand.parts.size
    and strand.parts[number].outline.has(@spot(pixel).column, @spot(pixel).row)
}

// The batch has only pixels of the part's outline, each with its own column and row.
spec fn Band.is_gathered(self, batch: Batch, strand: Strand, number: Int) -> Bool {
  every i in 0..batch.size {
    @is_outlined(strand, number, batch.pixels[i])
      and identical(batch.columns[i], F32(@spot(batch.pixels[i]).column))
      and identical(batch.rows[i], F32(@spot(batch.pixels[i]).row))
  }
}

// Each of the outline's pixels before the given one is done, or is in the batch.
spec fn Band.is_under_way(
  self,
  stroke: Stroke,
  batch: Batch,
  strand: Strand,
  number: Int,
  row: Int,
  column: Int,
) -> Bool {
  @is_partly_traced(stroke, strand, number)
    and @is_gathered(batch, strand, number)
    and every pixel in 0..@depths.size {
      spot = @spot(pixel)
      is_passed = spot.row < row or (spot.row == row and spot.column < column)
      if is_passed and @is_outlined(strand, number, pixel) {
        batch.has(pixel) or @is_done(stroke, strand, number, pixel)
      }
    }
}

pub proof fn pixel_is_inside(band: Band, pixel: Int) {
  require band.is_valid(), 0 <= pixel < band.depths.size

  spec spot = band.spot(pixel)
  claim band.rows.has(spot.row) and 0 <= spot.column < band.width
  claim pixel == (spot.row - band.rows.start) * band.width + spot.column
}

proof fn gathering(
  band: Band,
  stroke: Stroke,
  before: Batch,
  after: Batch,
  strand: Strand,
  number: Int,
  row: Int,
  columns: Span,
) {
  require band.is_valid(),
    band.rows.start <= row < band.rows.end,
    columns.start <= columns.end <= band.width
  require 0 <= number < strand.parts.size
  require every column in columns.start..columns.end {
    strand.parts[number].outline.has(column, row)
  }

  require band.is_under_way(stroke, before, strand, number, row, columns.start)
  require after.follows(before, row, (row - band.rows.start) * band.width, columns)

  claim band.is_under_way(stroke, after, strand, number, row, columns.end)

  prove every pixel in 0..band.depths.size {
    if band.spot(pixel).row == row and columns.has(band.spot(pixel).column) { after.has(pixel) }
  } by {
    prove after.pixels[before.size + band.spot(pixel).column - columns.start] == pixel
  }
}

// So it does no harm if a pixel is in a batch twice.
proof fn offering_twice(runs: [Run], segment: Size, sample: Sample, depth: F32) {
  spec once = offered(runs, segment, sample, depth)
  claim identical(offered(once, segment, sample, depth), once)
}

// Parts that miss the band change none of its pixels' runs.
pub proof fn skipping(band: Band, strand: Strand, from: Int, to: Int) {
  require band.is_valid(), 0 <= from <= to <= strand.parts.size
  require every number in from..to { misses(strand.parts[number], band.rows.start, band.rows.end) }
  decreases to

  claim every pixel in 0..band.depths.size {
    identical(runs_of(strand, to, band.spot(pixel)), runs_of(strand, from, band.spot(pixel)))
  } by {
    if from < to { skipping(band, strand, from, to - 1) }
  }
}
