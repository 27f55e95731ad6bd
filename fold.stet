// What a pixel sees of a cable that meets itself there, which is called a fold. It's a bend if one
// run's segments are out of line, and an overlap if the cable has other runs in the pixel too.
//
// A sample says how much of a pixel a segment covers, but not which part. That's enough along a
// cable, where neighbors cover the same part. In a fold, two edges may fill a pixel between them,
// or one may hide the other. In a bend, the segment that covers the most may not be the one that's
// seen, so its light, its haze and its band can be wrong too.
//
// Those pixels are rare, so they're measured again: a tube by rays, and a thin ribbon by the area
// of each of its glimpses.

import ./coverage { larger }
import ./glimpse { Glimpse, glimpses, mean_sample }
import ./probe { Probe, probe_rays }
import ./rays { Covers, cast_covers, cast_probe, cover_rays, ray_offset }
import ./run { Run }
import ./segment { Sample }
import ./sighting { Look, Sighting }
import ./stroke { Stroke }

// Rays are too coarse for a ribbon that's narrower than this. From here up to a pixel they
// gradually take over, so that there's no step where a ribbon becomes a tube.
const least_width_for_rays: F32 = 0.5

// About how far apart a probe's rays are, in pixels.
const ray_spacing = 1.0 / F64(probe_rays).sqrt()

// Both measures of a fold. `ray_weight` is how much the rays count, from 0 for a thin ribbon up to
// 1 for a tube. Only a bend has glimpses or a probing, and then only if they count.
data Fold { ray_weight: F32, glimpses: List<Glimpse>, probing: Probing? }

// What a probe found of a run, and the segment that each of its rays sees the most of.
data Probing { probe: Probe, met: [Size; probe_rays] }

// If this is true, the run's own sample may be wrong.
pub inline fn is_folded(sighting: Sighting) -> Bool {
  (sighting.run.has_overlap and sighting.run.sample.coverage < 1.0) or sighting.is_bent()
}

// A cheap first check: if this is false, the run isn't folded, whichever pixel it's in.
pub inline fn may_be_folded(run: Run) -> Bool {
  run.has_overlap or run.first_segment != run.last_segment
}

// Returns a folded run's sample, with the coverage, the light and the depth of all that shows. Its
// own sample's depth can jump from one side of the fold to the other.
pub fn folded_sample(sighting: Sighting) -> Sample {
  claim result.depth > 0.0

  fold = Fold(sighting, sighting.is_bent(), notes_met: false)
  var sample = mean_sample(fold.glimpses) else sighting.run.sample

  // If the pixel is full, there's nothing to count.
  if fold.ray_weight > 0.0 and sample.coverage < 1.0 and coverage_by_rays(sighting) is some(found) {
    sample.coverage = fold.weigh(found, sample.coverage)
  }

  if fold.probing is some(probing) and probing.probe.mean() is some(found) {
    sample.depth = fold.weigh(found.depth, sample.depth)
    sample.exposure = fold.weigh(found.exposure, sample.exposure)
  }

  // Rounding mustn't bring it nearer than the cable is.
  Sample { ..sample, depth: larger(sample.depth, sighting.first().least_depth) }
}

// Returns the mean, over what a pixel sees of any run, of a value that varies along the cable.
pub inline fn mean_seen(sighting: Sighting, value: fn(Look) -> F64) -> F64 {
  // A cut face is in front of any bend.
  cut = sighting.cut_segment(sighting.column(), sighting.row())
  if cut is none and sighting.is_bent() and mean_in_bend(sighting, value) is some(mean) {
    return mean
  }

  value(sighting.look_at_all(cut else sighting.sampled_segment()))
}

// In a bend, a pixel can see parts of the cable that are far apart along it, and one can hide
// another. Returns none if it finds none of them.
fn mean_in_bend(sighting: Sighting, value: fn(Look) -> F64) -> F64? {
  fold = Fold(sighting, is_bent: true, notes_met: true)
  by_area = mean_by_area(sighting, fold.glimpses, value)
  probing = fold.probing else return by_area
  by_rays = try mean_by_rays(sighting, probing, value)
  fold.weigh(by_rays, by_area else by_rays)
}

inline fn Fold.new(sighting: Sighting, is_bent: Bool, notes_met: Bool) -> Fold {
  ray_weight = weight_of_rays(sighting)
  Fold {
    ray_weight,
    glimpses: if is_bent and ray_weight < 1.0 { glimpses(sighting) } else { [] },
    probing: if is_bent and ray_weight > 0.0 { Probing(sighting, notes_met) } else { none },
  }
}

inline fn Fold.weigh<T: Float>(self, by_rays: T, by_area: T) -> T {
  by_rays * T(@ray_weight) + by_area * (1.0 - T(@ray_weight))
}

inline fn weight_of_rays(sighting: Sighting) -> F32 {
  // Only a tube can fill a pixel.
  if not (sighting.run.sample.coverage < 1.0) { return 1.0 }

  width = sighting.greatest_width()
  if not (width > least_width_for_rays) { return 0.0 }
  min((width - least_width_for_rays) / (1.0 - least_width_for_rays), 1.0)
}

// A probe is exact if it's offered the nearest segments first. Only bands need `met`, so it's only
// filled in if `notes_met` is set.
inline fn Probing.new(sighting: Sighting, notes_met: Bool) -> Probing {
  claim every number in result.met { sighting.has(number) }

  Sighting { run, parts, spot } = sighting
  is_backward = sighting.comes_nearer()
  var probe = Probe(), met: [Size; probe_rays] = [run.first_segment; probe_rays]
  for step in 0..run.last_segment - run.first_segment + 1 {
    number = if is_backward { run.last_segment - step } else { run.first_segment + step }
    cast_probe(edit probe, parts[number].segment, sighting.column(), sighting.row(), spot.depth)

    // Most of a long run's segments take no ray, and it's a tenth faster to test for that first.
    if notes_met and probe.taken.any(share => share > 0.5) {
      for ray in 0..probe_rays {
        if probe.taken[ray] > 0.5 { met[ray] = number }
      }
    }
  }

  Probing { probe, met }
}

inline fn mean_by_area(sighting: Sighting, seen: [Glimpse], value: fn(Look) -> F64) -> F64? {
  proved require every glimpse in seen { sighting.has(glimpse.segment) }

  var total = 0.0, area = 0.0
  for glimpse in seen {
    total += glimpse.share * value(sighting.look_at(glimpse.segment))
    area += glimpse.share
  }

  if area > 0.0 { total / area } else { none }
}

inline fn mean_by_rays(sighting: Sighting, probing: Probing, value: fn(Look) -> F64) -> F64? {
  proved require every number in probing.met { sighting.has(number) }

  var total = 0.0, cover = 0.0
  for ray, number in probing.met {
    (x, y) = ray_offset(ray, probe_rays)
    (column, row) = (sighting.column() + x, sighting.row() + y)
    look = sighting.look_at(sighting.segment_shown(number, column, row))
    total += value(Look { ..look, column, row, size: ray_spacing }) * F64(probing.probe.covers[ray])
    cover += F64(probing.probe.covers[ray])
  }

  if cover > 0.0 { total / cover } else { none }
}

// Returns the share that a run covers of what the cable's nearer runs leave of the pixel, or none
// if they leave nothing.
fn coverage_by_rays(sighting: Sighting) -> F32? {
  Sighting { run, parts, spot } = sighting
  var covers: Covers = [0.0; cover_rays]
  if run.has_overlap {
    var stroke = Stroke(1)
    for number, part in parts {
      invariant every each in stroke.marks { each.run.last_segment < number }

      stroke.add(0, number, part.sample(spot.column, spot.row), spot.depth)
    }

    for other in stroke.marks {
      if is_blended_over(other.run, run) {
        cover(edit covers, Sighting { run: other.run, parts, spot })
      }
    }
  }

  (taken, all) = (covers.sum(), F32(cover_rays))
  if not (taken < all) { return none }

  cover(edit covers, sighting)
  (covers.sum() - taken) / (all - taken)
}

fn is_blended_over(run: Run, other: Run) -> Bool {
  run.sample.depth < other.sample.depth
    or (run.sample.depth == other.sample.depth and run.first_segment < other.first_segment)
}

// Adds those of a run's segments that are in view to what's covered of the pixel's rays.
fn cover(edit covers: Covers, sighting: Sighting) {
  Sighting { run, parts, spot } = sighting
  for part in parts[run.first_segment..run.last_segment + 1] {
    if part.sample(spot.column, spot.row).depth < spot.depth {
      cast_covers(edit covers, part.segment, sighting.column(), sighting.row())
    }
  }
}
