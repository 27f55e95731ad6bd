// What a pixel sees of a tube that meets itself there.
//
// A sample says how much of a pixel a segment covers, but not which part. That's enough along a
// tube, where neighbors cover the same part. In the crook of a bend, or where a tube passes behind
// itself, two edges may fill a pixel between them, or one may hide the other. In a bend, the
// segment that covers the most may not be the one that's seen, so its light and its haze can be
// wrong too. Those pixels are rare, so they're worked out again by casting rays. Rays are too
// coarse for a thin ribbon, which glimpse.stet deals with.

import ./coverage { larger }
import ./glimpse { turning_sample }
import ./probe { Finding, Probe }
import ./rays { Covers, cast_covers, cast_probe }
import ./run { Run }
import ./segment { Sample }
import ./sighting { Sighting }
import ./stroke { Stroke }

// Rays are too coarse for a ribbon that's narrower than this. From here up to a pixel, the count
// gradually takes over, so that there's no step where a ribbon becomes a tube.
const least_counted_width: F32 = 0.5

// Returns whether the cable bends, as the pixel's ray sees it, or doubles back there. If so, the
// run's sample may be wrong.
pub inline fn is_folded(sighting: Sighting) -> Bool {
  (sighting.run.is_shared and sighting.run.sample.coverage < 1.0) or sighting.is_bent()
}

// A cheap first check: if this is false, the run isn't folded, whichever pixel it's in.
pub inline fn may_be_folded(run: Run) -> Bool {
  run.is_shared or run.first_segment != run.last_segment
}

// Returns a folded run's sample, with the coverage, the light and the depth of all that shows. Its
// own sample's depth can jump from one side of the fold to the other.
pub fn traced_sample(sighting: Sighting) -> Sample {
  claim result.depth > 0.0

  weight = weight_of_rays(sighting)
  is_turning = weight < 1.0 and sighting.is_bent()
  var sample = if is_turning { turning_sample(sighting) } else { sighting.run.sample }

  // If the pixel is full, there's nothing to count.
  if weight > 0.0 and sample.coverage < 1.0 and counted_coverage(sighting) is some(counted) {
    sample.coverage = counted * weight + sample.coverage * (1.0 - weight)
  }

  if weight > 0.0 and sighting.is_bent() and probed(sighting) is some(found) {
    sample.depth = found.depth * weight + sample.depth * (1.0 - weight)
    sample.exposure = found.exposure * weight + sample.exposure * (1.0 - weight)
  }

  // Rounding mustn't bring it nearer than the cable is.
  Sample { ..sample, depth: larger(sample.depth, sighting.first().least_depth) }
}

// Returns how much what rays find of a run counts, from 0 for a thin ribbon up to 1 for a tube.
pub inline fn weight_of_rays(sighting: Sighting) -> F32 {
  // Only a tube can fill a pixel.
  if not (sighting.run.sample.coverage < 1.0) { return 1.0 }

  width = sighting.greatest_width()
  if not (width > least_counted_width) { return 0.0 }
  min((width - least_counted_width) / (1.0 - least_counted_width), 1.0)
}

// Returns the share that a run covers of what the cable's nearer runs leave of the pixel, or none
// if they leave nothing.
fn counted_coverage(sighting: Sighting) -> F32? {
  Sighting { run, parts, spot } = sighting
  var covers: Covers = [0.0; 64]
  if run.is_shared {
    var stroke = Stroke(1)
    for number, part in parts {
      invariant every each in stroke.marks { each.run.last_segment < number }

      stroke.add(0, number, part.sample(spot.column, spot.row), spot.depth)
    }

    for other in stroke.marks {
      if is_blended_over(other.run, run) {
        cover(edit covers, Sighting { run: other.run, parts, spot })
      }
    }
  }

  taken = covers.sum()
  if not (taken < 64.0) { return none }

  cover(edit covers, sighting)
  (covers.sum() - taken) / (64.0 - taken)
}

fn probed(sighting: Sighting) -> Finding? {
  Sighting { run, parts, spot } = sighting
  var probe = Probe()
  for step in 0..run.last_segment - run.first_segment + 1 {
    segment = parts[from_nearer_end(sighting, step)].segment
    cast_probe(edit probe, segment, sighting.column(), sighting.row(), spot.depth)
  }

  probe.mean()
}

// Returns the number of the run's segment that's `step` from its nearer end.
pub inline fn from_nearer_end(sighting: Sighting, step: Size) -> Size {
  proved require sighting.has(sighting.run.first_segment + step)

  run = sighting.run
  if sighting.comes_nearer() { run.last_segment - step } else { run.first_segment + step }
}

fn is_blended_over(run: Run, other: Run) -> Bool {
  run.sample.depth < other.sample.depth
    or (run.sample.depth == other.sample.depth and run.first_segment < other.first_segment)
}

// Adds those of a run's segments that are in view to what's covered of the pixel's rays.
fn cover(edit covers: Covers, sighting: Sighting) {
  Sighting { run, parts, spot } = sighting
  for part in parts[run.first_segment..run.last_segment + 1] {
    if part.sample(spot.column, spot.row).depth < spot.depth {
      cast_covers(edit covers, part.segment, sighting.column(), sighting.row())
    }
  }
}
