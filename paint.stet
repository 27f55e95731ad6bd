// Paints cables into the picture in bands of rows. A band's work stays in cache, and shares nothing
// with another's, so the bands run on all cores and the picture doesn't depend on how many.

import parallel
import shading { Rgb }
import ./air { Air }
import ./band { Band, band_height, misses, skipping }
import ./batch { Batch }
import ./blend { Fragment }
import ./camera { Camera, Side, Vec3 }
import ./curve { Cable }
import ./fold { is_folded, may_be_folded, traced_sample }
import ./layers { Layers }
import ./lighting { Light }
import ./outline { Span }
import ./picture { color_at, layer_of, layers_of, layers_of_all }
import ./run { Run, Spot, runs_of }
import ./strand { Strand }
import ./stroke { Mark, Stroke, each_mark_is_a_run, runs_among }

part proofs/paint

// The parts of one strand, from `first` to `last`, that may reach a band.
data Visit { strand: Size, first: Size, last: Size }

// Says that the visits are in the order of their strands, and have every part that reaches the
// rows.
spec fn are_complete(visits: [Visit], strands: [Strand], top: Int, bottom: Int) -> Bool {
  are_in_order(visits, strands) and every strand, each in strands {
    every index, part in each.parts {
      misses(part, top, bottom) or is_visited(visits, strand, index)
    }
  }
}

spec fn are_in_order(visits: [Visit], strands: [Strand]) -> Bool {
  every j, visit in visits {
    visit.strand < strands.size
      and visit.first <= visit.last < strands[visit.strand].parts.size
      and every i in 0..j { visits[i].strand < visit.strand }
  }
}

spec fn is_visited(visits: [Visit], strand: Int, index: Int) -> Bool {
  any visit in visits {
    visit.strand == strand and visit.first <= index <= visit.last
  }
}

pub spec fn spot_in(camera: Camera, depths: [F32], pixel: Int) -> Spot {
  require 0 <= pixel < depths.size <= camera.width * camera.height

  Spot { column: pixel % camera.width, row: pixel / camera.width, depth: depths[pixel] }
}

// The cables have no faults, and `down` and `light.to_sun` are unit vectors.
pub fn paint(
  edit colors: [Rgb],
  depths: [F32],
  camera: Camera,
  cables: [Cable],
  light: Light,
  down: Vec3,
  air: Air,
) {
  require colors.size == camera.width * camera.height, depths.size == colors.size
  require air.camera.width == camera.width, air.camera.height == camera.height

  spec seen = cables.map(cable => Strand(cable, camera, light, down))
  claim every pixel, color in colors {
    identical(color, color_at(seen, air, spot_in(camera, depths, pixel), (old colors)[pixel]))
  }

  strands = parallel.map(cables, cable => Strand(cable, camera, light, down))
  visits = visits_by_band(strands, camera.height)
  colors.parallel_chunks(band_height * camera.width, (start, edit chunk) => {
    invariant every pixel, color in colors {
      background = (old colors)[pixel]
      if pixel < start {
        identical(color, color_at(strands, air, spot_in(camera, depths, pixel), background))
      } else {
        identical(color, background)
      }
    }

    rows = Span { start: start / camera.width, end: (start + chunk.size) / camera.width }
    band = Band { rows, width: camera.width, depths: depths[start..start + chunk.size] }
    paint_band(edit chunk, band, air, strands, visits[rows.start / band_height])

    // The band numbers its pixels from its own top, and they're the picture's from `start` on.
    proof spots_agree(band, camera, depths, start)
  })
}

// Returns each band's visits, in the order of the strands, with at most one for each strand.
fn visits_by_band(strands: [Strand], height: Side) -> List<List<Visit>> {
  proved require every strand in strands {
    every part in strand.parts { part.outline.rows.end <= height }
  }

  claim result.size == height.ceil_div(band_height)
  claim every number, visits in result {
    are_complete(visits, strands, number * band_height, (number + 1) * band_height)
  }

  var bands = List.filled(height.ceil_div(band_height), List<Visit>())
  for strand, each in strands {
    for index, part in each.parts {
      rows = part.outline.rows
      for number in rows.start / band_height..rows.end.ceil_div(band_height) {
        invariant every other, visits in bands {
          reach(visits, strands, other, strand, if other < number { index + 1 } else { index })
        }

        add_visit(edit bands[number], strand, index)
      }
    }
  }

  bands
}

inline fn add_visit(edit visits: List<Visit>, strand: Size, index: Size) {
  if edit visits.last() is some(visit) and visit.strand == strand {
    visit.last = index
  } else {
    visits.push(Visit { strand, first: index, last: index })
  }
}

// The same as `are_complete`, for a band and just the parts before the given one.
spec fn reach(visits: [Visit], strands: [Strand], band: Int, strand: Int, index: Int) -> Bool {
  are_in_order(visits, strands)
    and (every visit in visits {
      visit.strand < strand or (visit.strand == strand and visit.last < index)
    })
    and every s, each in strands {
      every i, part in each.parts {
        is_later = s > strand or (s == strand and i >= index)
        is_later
          or misses(part, band * band_height, (band + 1) * band_height)
          or is_visited(visits, s, i)
      }
    }
}

spec fn is_in_picture(band: Band, air: Air) -> Bool {
  band.width == air.camera.width and 0 <= band.rows.start and band.rows.end <= air.camera.height
}

// `colors` has just the band's rows.
simd fn paint_band(edit colors: [Rgb], band: Band, air: Air, strands: [Strand], visits: [Visit]) {
  proved require is_in_picture(band, air)
  proved require band.is_valid() and band.depths.size == colors.size
  proved require are_complete(visits, strands, band.rows.start, band.rows.end)
  proved require every strand in strands {
    strand.has_all_places()
      and every part in strand.parts { part.outline.columns.end <= band.width }
  }

  claim every pixel, color in colors {
    identical(color, color_at(strands, air, band.spot(pixel), (old colors)[pixel]))
  }

  proof passing_over(band, air, strands, visits, 0)
  if visits.is_empty() { return }

  var stroke = Stroke(colors.size), layers = Layers(colors.size), batch = Batch()
  for at, visit in visits {
    invariant every pixel in 0..colors.size {
      identical(
        layers.added[pixel],
        layers_of_all(strands[..next_strand(strands, visits, at)], air, band.spot(pixel)),
      )
    }

    strand = strands[visit.strand]
    band.trace(edit stroke, edit batch, strand, visit.first, visit.last)

    // Each call is compiled separately, so the inner loop only pays for the haze or paint it has.
    if strand.paintwork is not none {
      add_marks(edit layers, band, air, strand, stroke, not air.is_clear(), is_painted: true)
    } else if air.is_clear() {
      add_marks(edit layers, band, air, strand, stroke, is_hazy: false)
    } else {
      add_marks(edit layers, band, air, strand, stroke, is_hazy: true)
    }

    proof passing_over(band, air, strands, visits, at + 1)
  }

  layers.finish(edit colors, band)
}

inline fn add_marks(
  edit layers: Layers,
  band: Band,
  air: Air,
  strand: Strand,
  stroke: Stroke,
  is_hazy: Bool,
  is_painted: Bool = false,
) {
  from strand
  proved require is_painted == (strand.paintwork is not none) and strand.has_all_places()
  proved require band.is_valid() and is_in_picture(band, air) and is_hazy != air.is_clear()
  proved require layers.added.size == band.depths.size
  proved require band.is_traced(stroke, strand, strand.parts.size)

  claim layers.added.size == band.depths.size
  claim every pixel in 0..band.depths.size {
    identical(
      layers.added[pixel],
      (old layers.added)[pixel] + layers_of(strand, air, band.spot(pixel)),
    )
  }

  proof each_mark_is_a_run(stroke)
  for at, mark in stroke.marks {
    invariant every pixel in 0..band.depths.size {
      runs = runs_among(stroke.marks[..at], pixel)
      identical(
        layers.added[pixel],
        (old layers.added)[pixel] + runs.map(run => layer_of(strand, air, run, band.spot(pixel))),
      )
    }

    // Finding the spot takes a division, so it's left until it's needed.
    sample = if may_be_folded(mark.run)
        and is_folded(mark.run, strand.parts, band.spot(mark.pixel)) {
      traced_sample(mark.run, strand.parts, band.spot(mark.pixel))
    } else {
      mark.run.sample
    }

    var fragment = Fragment {
      depth: sample.depth,
      coverage: sample.coverage,
      color: strand.shaded + strand.sunlit * sample.exposure,
      reach: strand.parts[mark.run.first_segment].body.reach(),
      body: strand.parts[mark.run.first_segment].body,
    }

    if is_painted and strand.paintwork is some(paintwork) {
      spot = band.spot(mark.pixel)
      fragment.color =
        paintwork.color(fragment.color, sample.exposure, mark.run, strand.parts, spot)
    }

    if is_hazy {
      spot = band.spot(mark.pixel)
      fragment.color = air.hazed(fragment.color, spot.column, spot.row, sample.depth)
    }

    // These steps spare an importer's proof a long search.
    prove identical(fragment, layer_of(strand, air, mark.run, band.spot(mark.pixel)))
    proof one_more_mark(stroke.marks, at)
    layers.add(mark.pixel, fragment)
  }
}
