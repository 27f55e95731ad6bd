// What a pixel sees of a tube that meets itself there.
//
// A sample says how much of a pixel a segment covers, but not which part. That's enough along a
// tube, where neighbors cover the same part. In the crook of a bend, or where a tube passes behind
// itself, two edges may fill a pixel between them, or one may hide the other. In a bend, the
// segment that covers the most may not be the one that's seen, so its light and its haze can be
// wrong too. Those pixels are rare, so they're worked out again by casting rays. Rays are too
// coarse for a thin ribbon, which turn.stet deals with.

import ./coverage { larger, smaller }
import ./probe { Finding, Probe }
import ./run { Run, Spot }
import ./rays { Covers, cast_covers, cast_probe }
import ./segment { Sample, Segment }
import ./strand { Part }
import ./stroke { Stroke }
import ./turn { turning_sample }

// Rays are too coarse for a ribbon that's narrower than this. From here up to a pixel, the count
// gradually takes over, so that there's no step where a ribbon becomes a tube.
const least_counted_width: F32 = 0.5

// Neighbors that turn by less than this, which is 15 degrees, look about the same.
const greatest_turn: F32 = 0.26

// Rounding alone can put this angle between the segments of a straight cable.
const straight_angle: F32 = 1e-6

// Returns whether the cable bends, as the pixel's ray sees it, or doubles back there. If so, the
// run's sample may be wrong.
pub inline fn is_folded(run: Run, parts: [Part], spot: Spot) -> Bool {
  proved require run.first_segment <= run.last_segment < parts.size

  (run.is_shared and run.sample.coverage < 1.0) or is_bent(run, parts, spot)
}

// A cheap first check: if this is false, the run isn't folded, whichever pixel it's in.
pub inline fn may_be_folded(run: Run) -> Bool {
  run.is_shared or run.first_segment != run.last_segment
}

pub inline fn is_bent(run: Run, parts: [Part], spot: Spot) -> Bool {
  proved require run.first_segment <= run.last_segment < parts.size

  if run.first_segment == run.last_segment { return false }

  (column, row) = (F32(spot.column), F32(spot.row))
  not are_in_line(parts[run.first_segment].segment, parts[run.last_segment].segment, column, row)
}

// Returns a folded run's sample, with the coverage, the light and the depth of all that shows. Its
// own sample's depth can jump from one side of the fold to the other.
pub fn traced_sample(run: Run, parts: [Part], spot: Spot) -> Sample {
  proved require run.first_segment <= run.last_segment < parts.size

  claim result.depth > 0.0

  weight = weight_of_rays(run, parts, spot)
  is_turning = weight < 1.0 and is_bent(run, parts, spot)
  var sample = if is_turning { turning_sample(run, parts, spot) } else { run.sample }

  // If the pixel is full, there's nothing to count.
  if weight > 0.0
      and sample.coverage < 1.0
      and counted_coverage(run, parts, spot) is some(counted) {
    sample.coverage = counted * weight + sample.coverage * (1.0 - weight)
  }

  if weight > 0.0 and is_bent(run, parts, spot) and probed(run, parts, spot) is some(found) {
    sample.depth = found.depth * weight + sample.depth * (1.0 - weight)
    sample.exposure = found.exposure * weight + sample.exposure * (1.0 - weight)
  }

  // Rounding mustn't bring it nearer than the cable is.
  Sample { ..sample, depth: larger(sample.depth, parts[run.first_segment].segment.least_depth) }
}

// Returns how much what rays find of a run counts, from 0 for a thin ribbon up to 1 for a tube.
pub inline fn weight_of_rays(run: Run, parts: [Part], spot: Spot) -> F32 {
  proved require run.first_segment <= run.last_segment < parts.size

  // Only a tube can fill a pixel.
  if not (run.sample.coverage < 1.0) { return 1.0 }

  width = greatest_width(run, parts, spot)
  if not (width > least_counted_width) { return 0.0 }
  min((width - least_counted_width) / (1.0 - least_counted_width), 1.0)
}

// Returns the share that a run covers of what the cable's nearer runs leave of the pixel, or none
// if they leave nothing.
fn counted_coverage(run: Run, parts: [Part], spot: Spot) -> F32? {
  proved require run.first_segment <= run.last_segment < parts.size

  var covers: Covers = [0.0; 64]
  if run.is_shared {
    var stroke = Stroke(1)
    for number, part in parts {
      invariant every each in stroke.marks { each.run.last_segment < number }

      stroke.add(0, number, part.sample(spot.column, spot.row), spot.depth)
    }

    for other in stroke.marks {
      if is_blended_over(other.run, run) { cover(edit covers, other.run, parts, spot) }
    }
  }

  taken = covers.sum()
  if not (taken < 64.0) { return none }

  cover(edit covers, run, parts, spot)
  (covers.sum() - taken) / (64.0 - taken)
}

fn probed(run: Run, parts: [Part], spot: Spot) -> Finding? {
  proved require run.first_segment <= run.last_segment < parts.size

  var probe = Probe()
  for step in 0..run.last_segment - run.first_segment + 1 {
    segment = parts[from_nearer_end(run, parts, step)].segment
    cast_probe(edit probe, segment, F32(spot.column), F32(spot.row), spot.depth)
  }

  probe.mean()
}

// Returns the number of the run's segment that's `step` from its nearer end.
pub inline fn from_nearer_end(run: Run, parts: [Part], step: Size) -> Size {
  proved require run.first_segment + step <= run.last_segment < parts.size

  is_approaching =
    parts[run.last_segment].segment.capsule.is_nearer_than(parts[run.first_segment].segment.capsule)
  if is_approaching { run.last_segment - step } else { run.first_segment + step }
}

// A run that recedes from the eye can be a tube at one end and a thin ribbon at the other.
fn greatest_width(run: Run, parts: [Part], spot: Spot) -> F32 {
  proved require run.first_segment <= run.last_segment < parts.size

  var width: F32 = 0.0
  for part in parts[run.first_segment..run.last_segment + 1] {
    (capsule, grid) = (part.segment.capsule, part.segment.grid)
    approach = capsule.approach(grid.through(F32(spot.column), F32(spot.row)))
    width = max(width, part.segment.width_at(capsule.closest_point(approach)))
  }

  width
}

fn is_blended_over(run: Run, other: Run) -> Bool {
  run.sample.depth < other.sample.depth
    or (run.sample.depth == other.sample.depth and run.first_segment < other.first_segment)
}

// Adds those of a run's segments that are in view to what's covered of the pixel's rays.
fn cover(edit covers: Covers, run: Run, parts: [Part], spot: Spot) {
  proved require run.first_segment <= run.last_segment < parts.size

  for part in parts[run.first_segment..run.last_segment + 1] {
    if part.sample(spot.column, spot.row).depth < spot.depth {
      cast_covers(edit covers, part.segment, F32(spot.column), F32(spot.row))
    }
  }
}

// Returns whether either of two neighbors can stand for the other, in a pixel that both touch.
//
// The picture alone can't tell. A bend toward the eye looks straight, but can hide part of the
// tube. And a ray that's nearly along them can come at one from above and the other from below,
// however slight the bend. So the bend is measured against the ray's own angle too.
inline fn are_in_line(one: Segment, other: Segment, column: F32, row: F32) -> Bool {
  (through, first, second) = (one.grid.through(column, row), one.capsule.axis, other.capsule.axis)
  aside = smaller(through.cross(first).length_squared(), through.cross(second).length_squared())
  most = greatest_turn * greatest_turn
  (one.appearance.across - other.appearance.across).length_squared() <= most
    and (first - second).length_squared() * through.length_squared()
      <= larger(aside * most, straight_angle * straight_angle)
}
