// What `draw` leaves in a pixel, worked out for that pixel alone. Nothing here is compiled:
// drawing.stet works by tiles and batches, and is proved to give exactly these colors.

import shading { Rgb }
import ./air { Air }
import ./blend { blended }
import ./fold { folded_sample, is_folded }
import ./layer { Layer }
import ./run { Run, Spot, is_in_view, runs_of, touches }
import ./sighting { Sighting }
import ./strand { Strand }

// Returns a pixel's color once the strands are drawn over its background. Here and below, an `air`
// of none leaves haze out altogether.
pub spec fn color_at(strands: [Strand], air: Air?, spot: Spot, background: Rgb) -> Rgb {
  blended(layers_of_all(strands, air, spot), spot, background)
}

pub spec fn layers_of_all(strands: [Strand], air: Air?, spot: Spot) -> [Layer] {
  if strands.size == 0 { return [] }
  layers_of_all(strands[..strands.size - 1], air, spot)
    + layers_of(strands[strands.size - 1], air, spot)
}

// A cable has one layer in a pixel for each of its runs there.
pub spec fn layers_of(strand: Strand, air: Air?, spot: Spot) -> [Layer] {
  runs_of(strand, strand.parts.size, spot).map(run => layer_of(strand, air, run, spot))
}

pub spec fn layer_of(strand: Strand, air: Air?, run: Run, spot: Spot) -> Layer {
  opaque

  require run.first_segment <= run.last_segment < strand.parts.size

  sighting = Sighting { run, parts: strand.parts, spot }
  sample = if is_folded(sighting) { folded_sample(sighting) } else { run.sample }
  Layer {
    depth: sample.depth,
    coverage: sample.coverage,
    color: seen_through(air, lit_color(strand, sighting, sample.exposure), spot, sample.depth),
    depth_margin: strand.parts[run.first_segment].body.depth_margin,
    body: strand.parts[run.first_segment].body,
  }
}

// Returns a run's color before any haze.
pub spec fn lit_color(strand: Strand, sighting: Sighting, exposure: F32) -> Rgb {
  own = strand.from_ambient + strand.from_sun * exposure
  if strand.banding is some(banding) and sighting.parts.size == banding.courses.size {
    banding.color(own, exposure, sighting)
  } else {
    own
  }
}

// Returns how a point of the given color looks at a depth in the pixel.
pub spec fn seen_through(air: Air?, color: Rgb, spot: Spot, depth: F32) -> Rgb {
  if air is some(hazy) and hazy.has(spot.column, spot.row) {
    hazy.hazed(color, spot.column, spot.row, depth)
  } else {
    color
  }
}

// Says that no part of any strand is in view in the pixel.
pub spec fn are_hidden(strands: [Strand], spot: Spot) -> Bool {
  every strand in strands {
    every part in 0..strand.parts.size { not is_in_view(strand, part, spot) }
  }
}

pub proof fn hidden_cables_change_nothing(
  strands: [Strand],
  air: Air?,
  spot: Spot,
  background: Rgb,
) {
  require are_hidden(strands, spot)

  claim layers_of_all(strands, air, spot).size == 0
  claim identical(color_at(strands, air, spot, background), background)

  if strands.size > 0 {
    last = strands[strands.size - 1]
    hidden_cables_change_nothing(strands[..strands.size - 1], air, spot, background)
    run.nothing_hidden_is_kept(last, last.parts.size, spot)
  }
}

// A cable that passes through a pixel once leaves one layer there if any of it is in view, however
// many of its segments meet in that pixel.
pub proof fn one_pass_is_one_layer(strand: Strand, air: Air?, spot: Spot, first: Int, last: Int) {
  require every part in 0..strand.parts.size {
    touches(strand, part, spot) == (first <= part <= last)
  }

  claim layers_of(strand, air, spot).size <= 1
  claim every part in 0..strand.parts.size {
    if is_in_view(strand, part, spot) { layers_of(strand, air, spot).size == 1 }
  } by {
    run.no_segment_is_skipped(strand, strand.parts.size, spot, part)
  }

  run.no_join_is_drawn_twice(strand, strand.parts.size, spot)
  run.nothing_hidden_is_kept(strand, strand.parts.size, spot)
  kept = runs_of(strand, strand.parts.size, spot)
  if kept.size > 1 {
    prove first <= kept[0].last_segment and kept[1].first_segment <= last
  }
}

// In haze, a pixel has the same layers as without it, in the same order and each with the same
// depth and coverage. In clear air they have the same colors too.
pub proof fn haze_changes_only_colors(strands: [Strand], air: Air, spot: Spot) {
  spec hazy = layers_of_all(strands, air, spot)
  spec clear = layers_of_all(strands, none, spot)
  claim hazy.size == clear.size
  claim every i, layer in hazy { identical(layer, Layer { ..clear[i], color: layer.color }) }

  claim if air.is_clear() { identical(hazy, clear) }

  if strands.size > 0 {
    haze_changes_only_colors(strands[..strands.size - 1], air, spot)
  }
}

// A layer gets the haze that a surface of the background gets at the same depth.
pub proof fn a_layer_is_hazed_as_a_surface_is(strand: Strand, air: Air, run: Run, spot: Spot) {
  require run.first_segment <= run.last_segment < strand.parts.size

  spec clear = layer_of(strand, none, run, spot)
  claim identical(
    layer_of(strand, air, run, spot).color,
    seen_through(air, clear.color, spot, clear.depth),
  )
}

// With bands, a pixel has the same layers as without them, in the same order and each with the same
// depth and coverage. strand.stet's `bands_leave_the_parts_alone` shows that the parts are the
// same.
pub proof fn bands_change_only_colors(banded: [Strand], plain: [Strand], air: Air?, spot: Spot) {
  require banded.size == plain.size
  require every i, strand in banded { identical(strand.parts, plain[i].parts) }

  spec with_bands = layers_of_all(banded, air, spot)
  spec without = layers_of_all(plain, air, spot)
  claim with_bands.size == without.size
  claim every i, layer in with_bands {
    identical(layer, Layer { ..without[i], color: layer.color })
  }

  if banded.size > 0 {
    last = banded.size - 1
    bands_change_only_colors(banded[..last], plain[..last], air, spot)

    // The same parts give the same runs, and so the same layers but for their colors.
    run.runs_depend_only_on_parts(banded[last], plain[last], banded[last].parts.size, spot)
  }
}

// Where a run is all in bands of one color, its layer is just what a cable of that color would
// have.
pub proof fn a_band_is_lit_and_hazed_as_a_cable_is(
  strand: Strand,
  air: Air?,
  run: Run,
  spot: Spot,
) {
  require run.first_segment <= run.last_segment < strand.parts.size, strand.has_all_courses()

  claim if strand.banding is some(banding) {
    own = Strand { ..strand, banding: none }
    second = Strand { ..own, from_ambient: banding.from_ambient, from_sun: banding.from_sun }
    layer = layer_of(strand, air, run, spot)
    share = banding.share(Sighting { run, parts: strand.parts, spot })
    (if share == 0.0 { identical(layer, layer_of(own, air, run, spot)) })
      and if share == 1.0 { identical(layer, layer_of(second, air, run, spot)) }
  }
}
