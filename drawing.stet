// Draws cables into the picture a tile at a time. A tile's work stays in cache, and shares nothing
// with another's, so the tiles run on all cores and the picture doesn't depend on how many.

import parallel
import shading { Rgb }
import ./air { Air }
import ./batch { Batch }
import ./camera { Camera, Side, Vec3 }
import ./curve { Cable }
import ./fold { folded_sample, is_folded, may_be_folded }
import ./layer { Layer }
import ./layers { Layers }
import ./lighting { Light }
import ./outline { Span }
import ./picture { color_at, layer_of, layers_of, layers_of_all }
import ./run { Run, Spot, runs_of }
import ./sighting { Sighting }
import ./strand { Strand }
import ./stroke { Mark, Stroke, each_mark_is_a_run, runs_among }
import ./tile { Tile, misses, skipping, tile_height }

part proofs/drawing

// The parts of one strand, from `first` to `last`, that may reach a tile.
data Visit { strand: Size, first: Size, last: Size }

// Says that the visits are in the order of their strands, and have every part that reaches the
// rows.
spec fn are_complete(visits: [Visit], strands: [Strand], top: Int, bottom: Int) -> Bool {
  are_in_order(visits, strands) and every strand, each in strands {
    every index, part in each.parts {
      misses(part, top, bottom) or is_visited(visits, strand, index)
    }
  }
}

spec fn are_in_order(visits: [Visit], strands: [Strand]) -> Bool {
  every j, visit in visits {
    visit.strand < strands.size
      and visit.first <= visit.last < strands[visit.strand].parts.size
      and every i in 0..j { visits[i].strand < visit.strand }
  }
}

spec fn is_visited(visits: [Visit], strand: Int, index: Int) -> Bool {
  any visit in visits {
    visit.strand == strand and visit.first <= index <= visit.last
  }
}

pub spec fn spot_in(camera: Camera, depths: [F32], pixel: Int) -> Spot {
  require 0 <= pixel < depths.size <= camera.width * camera.height

  Spot { column: pixel % camera.width, row: pixel / camera.width, depth: depths[pixel] }
}

// The cables have no faults, and `down` and `light.to_sun` are unit vectors.
pub fn draw_tiles(
  edit colors: [Rgb],
  depths: [F32],
  camera: Camera,
  cables: [Cable],
  light: Light,
  down: Vec3,
  air: Air,
) {
  require colors.size == camera.width * camera.height, depths.size == colors.size
  require air.camera.width == camera.width, air.camera.height == camera.height

  spec seen = cables.map(cable => Strand(cable, camera, light, down))
  claim every pixel, color in colors {
    identical(color, color_at(seen, air, spot_in(camera, depths, pixel), (old colors)[pixel]))
  }

  strands = parallel.map(cables, cable => Strand(cable, camera, light, down))
  visits = visits_by_tile(strands, camera.height)
  colors.parallel_chunks(tile_height * camera.width, (start, edit chunk) => {
    invariant every pixel, color in colors {
      background = (old colors)[pixel]
      if pixel < start {
        identical(color, color_at(strands, air, spot_in(camera, depths, pixel), background))
      } else {
        identical(color, background)
      }
    }

    rows = Span { start: start / camera.width, end: (start + chunk.size) / camera.width }
    tile = Tile { rows, width: camera.width, depths: depths[start..start + chunk.size] }
    draw_tile(edit chunk, tile, air, strands, visits[rows.start / tile_height])

    // The tile numbers its pixels from its own top, and they're the picture's from `start` on.
    proof spots_agree(tile, camera, depths, start)
  })
}

// Returns each tile's visits, in the order of the strands, with at most one for each strand.
fn visits_by_tile(strands: [Strand], height: Side) -> List<List<Visit>> {
  proved require every strand in strands {
    every part in strand.parts { part.outline.rows.end <= height }
  }

  claim result.size == height.ceil_div(tile_height)
  claim every number, visits in result {
    are_complete(visits, strands, number * tile_height, (number + 1) * tile_height)
  }

  var tiles = List.filled(height.ceil_div(tile_height), List<Visit>())
  for strand, each in strands {
    for index, part in each.parts {
      rows = part.outline.rows
      for number in rows.start / tile_height..rows.end.ceil_div(tile_height) {
        invariant every other, visits in tiles {
          are_complete_before(
            visits,
            strands,
            other,
            strand,
            if other < number { index + 1 } else { index },
          )
        }

        add_visit(edit tiles[number], strand, index)
      }
    }
  }

  tiles
}

inline fn add_visit(edit visits: List<Visit>, strand: Size, index: Size) {
  if edit visits.last() is some(visit) and visit.strand == strand {
    visit.last = index
  } else {
    visits.push(Visit { strand, first: index, last: index })
  }
}

// The same as `are_complete`, for a tile and just the parts before the given one.
spec fn are_complete_before(
  visits: [Visit],
  strands: [Strand],
  tile: Int,
  strand: Int,
  index: Int,
) -> Bool {
  are_in_order(visits, strands)
    and (every visit in visits {
      visit.strand < strand or (visit.strand == strand and visit.last < index)
    })
    and every s, each in strands {
      every i, part in each.parts {
        is_later = s > strand or (s == strand and i >= index)
        is_later
          or misses(part, tile * tile_height, (tile + 1) * tile_height)
          or is_visited(visits, s, i)
      }
    }
}

spec fn is_in_picture(tile: Tile, air: Air) -> Bool {
  tile.width == air.camera.width and 0 <= tile.rows.start and tile.rows.end <= air.camera.height
}

// `colors` has just the tile's rows.
simd fn draw_tile(edit colors: [Rgb], tile: Tile, air: Air, strands: [Strand], visits: [Visit]) {
  proved require is_in_picture(tile, air)
  proved require tile.is_valid() and tile.depths.size == colors.size
  proved require are_complete(visits, strands, tile.rows.start, tile.rows.end)
  proved require every strand in strands {
    strand.has_all_courses()
      and every part in strand.parts { part.outline.columns.end <= tile.width }
  }

  claim every pixel, color in colors {
    identical(color, color_at(strands, air, tile.spot(pixel), (old colors)[pixel]))
  }

  proof passing_over(tile, air, strands, visits, 0)
  if visits.is_empty() { return }

  var stroke = Stroke(colors.size), layers = Layers(colors.size), batch = Batch()
  for at, visit in visits {
    invariant every pixel in 0..colors.size {
      identical(
        layers.added[pixel],
        layers_of_all(strands[..next_strand(strands, visits, at)], air, tile.spot(pixel)),
      )
    }

    strand = strands[visit.strand]
    tile.find_runs(edit stroke, edit batch, strand, visit.first, visit.last)

    // Each call is compiled separately, so the inner loop only pays for the haze or bands it has.
    if strand.banding is not none {
      add_marks(edit layers, tile, air, strand, stroke, not air.is_clear(), is_banded: true)
    } else if air.is_clear() {
      add_marks(edit layers, tile, air, strand, stroke, is_hazy: false)
    } else {
      add_marks(edit layers, tile, air, strand, stroke, is_hazy: true)
    }

    proof passing_over(tile, air, strands, visits, at + 1)
  }

  layers.finish(edit colors, tile)
}

inline fn add_marks(
  edit layers: Layers,
  tile: Tile,
  air: Air,
  strand: Strand,
  stroke: Stroke,
  is_hazy: Bool,
  is_banded: Bool = false,
) {
  from strand
  proved require is_banded == (strand.banding is not none) and strand.has_all_courses()
  proved require tile.is_valid() and is_in_picture(tile, air) and is_hazy != air.is_clear()
  proved require layers.added.size == tile.depths.size
  proved require tile.has_runs(stroke, strand, strand.parts.size)

  claim layers.added.size == tile.depths.size
  claim every pixel in 0..tile.depths.size {
    identical(
      layers.added[pixel],
      (old layers.added)[pixel] + layers_of(strand, air, tile.spot(pixel)),
    )
  }

  proof each_mark_is_a_run(stroke)
  for at, mark in stroke.marks {
    invariant every pixel in 0..tile.depths.size {
      runs = runs_among(stroke.marks[..at], pixel)
      identical(
        layers.added[pixel],
        (old layers.added)[pixel] + runs.map(run => layer_of(strand, air, run, tile.spot(pixel))),
      )
    }

    // Finding the spot takes a division, so it's left until it's needed.
    sample = if may_be_folded(mark.run) and is_folded(sighting_of(mark, strand, tile)) {
      folded_sample(sighting_of(mark, strand, tile))
    } else {
      mark.run.sample
    }

    var color = strand.from_ambient + strand.from_sun * sample.exposure
    if is_banded and strand.banding is some(banding) {
      color = banding.color(color, sample.exposure, sighting_of(mark, strand, tile))
    }

    if is_hazy {
      spot = tile.spot(mark.pixel)
      color = air.hazed(color, spot.column, spot.row, sample.depth)
    }

    body = strand.parts[mark.run.first_segment].body
    layer = Layer {
      depth: sample.depth,
      coverage: sample.coverage,
      color,
      depth_margin: body.depth_margin,
      body,
    }

    // These steps spare an importer's proof a long search.
    prove identical(layer, layer_of(strand, air, mark.run, tile.spot(mark.pixel)))
    proof one_more_mark(stroke.marks, at)
    layers.add(mark.pixel, layer)
  }
}

inline fn sighting_of(mark: Mark, strand: Strand, tile: Tile) -> Sighting {
  from strand

  proved require mark.run.first_segment <= mark.run.last_segment < strand.parts.size
  proved require mark.pixel < tile.depths.size

  Sighting { run: mark.run, parts: strand.parts, spot: tile.spot(mark.pixel) }
}
