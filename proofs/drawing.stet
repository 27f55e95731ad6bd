// How the tiles, and the visits to each, add up to the whole picture.

part of drawing

proof fn one_more_mark(marks: [Mark], at: Int) {
  require 0 <= at < marks.size

  claim every pixel: Int {
    more: [Run] = if marks[at].pixel == pixel { [marks[at].run] } else { [] }
    identical(runs_among(marks[..at + 1], pixel), runs_among(marks[..at], pixel) + more)
  }
}

// The strand of the visit with this index, or after the last one, the number of strands.
spec fn next_strand(strands: [Strand], visits: [Visit], at: Int) -> Int {
  if 0 <= at < visits.size { visits[at].strand } else { strands.size }
}

// The strands between one visit and the next have no layers in the tile.
proof fn passing_over(tile: Tile, air: Air, strands: [Strand], visits: [Visit], at: Int) {
  require tile.is_valid(), are_complete(visits, strands, tile.rows.start, tile.rows.end)
  require 0 <= at <= visits.size

  spec from = if at == 0 { 0 } else { visits[at - 1].strand + 1 }
  spec to = next_strand(strands, visits, at)
  claim every pixel in 0..tile.depths.size {
    identical(
      layers_of_all(strands[..to], air, tile.spot(pixel)),
      layers_of_all(strands[..from], air, tile.spot(pixel)),
    )
  }

  missing_the_tile(tile, air, strands, from, to)
}

proof fn missing_the_tile(tile: Tile, air: Air, strands: [Strand], from: Int, to: Int) {
  require tile.is_valid(), 0 <= from <= to <= strands.size
  require every number in from..to {
    every part in strands[number].parts { misses(part, tile.rows.start, tile.rows.end) }
  }

  decreases to

  claim every pixel in 0..tile.depths.size {
    identical(
      layers_of_all(strands[..to], air, tile.spot(pixel)),
      layers_of_all(strands[..from], air, tile.spot(pixel)),
    )
  }

  if from < to {
    missing_the_tile(tile, air, strands, from, to - 1)
    skipping(tile, strands[to - 1], 0, strands[to - 1].parts.size)
  }
}

proof fn spots_agree(tile: Tile, camera: Camera, depths: [F32], start: Int) {
  require tile.width == camera.width, start == tile.rows.start * tile.width
  require start + tile.depths.size <= depths.size <= camera.width * camera.height
  require identical(tile.depths, depths[start..start + tile.depths.size])

  claim every pixel in start..start + tile.depths.size {
    identical(spot_in(camera, depths, pixel), tile.spot(pixel - start))
  }
}
