// How the bands, and the visits to each, add up to the whole picture.

part of paint

proof fn one_more_mark(marks: [Mark], at: Int) {
  require 0 <= at < marks.size

  claim every pixel: Int {
    more: [Run] = if marks[at].pixel == pixel { [marks[at].run] } else { [] }
    identical(runs_among(marks[..at + 1], pixel), runs_among(marks[..at], pixel) + more)
  }
}

// The strand of the visit with this index, or after the last one, the number of strands.
spec fn next_strand(strands: [Strand], visits: [Visit], at: Int) -> Int {
  if 0 <= at < visits.size { visits[at].strand } else { strands.size }
}

// The strands between one visit and the next have no layers in the band.
proof fn passing_over(band: Band, air: Air, strands: [Strand], visits: [Visit], at: Int) {
  require band.is_valid(), are_complete(visits, strands, band.rows.start, band.rows.end)
  require 0 <= at <= visits.size

  spec from = if at == 0 { 0 } else { visits[at - 1].strand + 1 }
  spec to = next_strand(strands, visits, at)
  claim every pixel in 0..band.depths.size {
    identical(
      layers_of_all(strands[..to], air, band.spot(pixel)),
      layers_of_all(strands[..from], air, band.spot(pixel)),
    )
  }

  missing_the_band(band, air, strands, from, to)
}

proof fn missing_the_band(band: Band, air: Air, strands: [Strand], from: Int, to: Int) {
  require band.is_valid(), 0 <= from <= to <= strands.size
  require every number in from..to {
    every part in strands[number].parts { misses(part, band.rows.start, band.rows.end) }
  }

  decreases to

  claim every pixel in 0..band.depths.size {
    identical(
      layers_of_all(strands[..to], air, band.spot(pixel)),
      layers_of_all(strands[..from], air, band.spot(pixel)),
    )
  }

  if from < to {
    missing_the_band(band, air, strands, from, to - 1)
    skipping(band, strands[to - 1], 0, strands[to - 1].parts.size)
  }
}

proof fn spots_agree(band: Band, camera: Camera, depths: [F32], start: Int) {
  require band.width == camera.width, start == band.rows.start * band.width
  require start + band.depths.size <= depths.size <= camera.width * camera.height
  require identical(band.depths, depths[start..start + band.depths.size])

  claim every pixel in start..start + band.depths.size {
    identical(spot_in(camera, depths, pixel), band.spot(pixel - start))
  }
}
