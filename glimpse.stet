// Measures a ribbon's bend by area, for fold.stet.
//
// The segment that covers the most can't stand for the rest. The two sides of a bend have different
// light, depth and bands, and either may cover the most. And when the tip leaves the pixel, they
// become two runs, which both count. So each segment counts here, less what it shares with its
// neighbors. That gives one side's coverage if there's only one, and both as the tip leaves.

import ./coverage { Strip, larger }
import ./segment { Sample, Segment }
import ./sighting { Sighting }

// One of a run's segments, and the share of the pixel in which it shows.
pub data Glimpse { segment: Size, sample: Sample, share: F64 }

// Returns the glimpses' whole coverage, with their mean depth and light, or none if they're too
// faint to have any.
pub inline fn mean_sample(seen: [Glimpse]) -> Sample? {
  var coverage = 0.0, depth = 0.0, exposure = 0.0
  for glimpse in seen {
    coverage += glimpse.share
    depth += F64(glimpse.sample.depth) * glimpse.share
    exposure += F64(glimpse.sample.exposure) * glimpse.share
  }

  if not (coverage > 0.0) { return none }
  Sample {
    coverage: F32(coverage),
    depth: F32(depth / coverage),
    exposure: F32(exposure / coverage),
  }
}

// Returns those segments of a run that's all ribbon that are in view, from its nearer end.
pub fn glimpses(sighting: Sighting) -> List<Glimpse> {
  claim every glimpse in result { sighting.has(glimpse.segment) }

  Sighting { run, parts, spot } = sighting

  // `shared` is the least that the cable has covered since the last segment that's in view.
  var found = List<Glimpse>(), clear = List<F64>(), shared: F32 = 0.0
  for number in run.first_segment..run.last_segment + 1 {
    sample = parts[number].sample(spot.column, spot.row)
    if sample.depth < spot.depth {
      // Two neighbors each give up half of the opacity that they share.
      half = (1.0 - F64(min(shared, sample.coverage))).sqrt()
      if edit clear.last() is some(previous) { previous /= half }
      clear.push((1.0 - F64(sample.coverage)) / half)
      found.push(Glimpse { segment: number, sample, share: 0.0 })
      shared = sample.coverage
    }

    if number < run.last_segment {
      (this, next) = (parts[number].segment, parts[number + 1].segment)
      shared = min(shared, coverage_at_join(this, next, sighting.column(), sighting.row()))
    }
  }

  if sighting.comes_nearer() {
    found.reverse()
    clear.reverse()
  }

  var left = 1.0
  for at, edit glimpse in found {
    glimpse.share = left * (1.0 - clear[at])
    left *= clear[at]
  }

  found
}

// Returns how much of a pixel a ribbon covers with just the point where two segments join.
fn coverage_at_join(this: Segment, next: Segment, column: F32, row: F32) -> F32 {
  larger(coverage_at(this, this.capsule.length, column, row), coverage_at(next, 0.0, column, row))
}

inline fn coverage_at(segment: Segment, along: F32, column: F32, row: F32) -> F32 {
  (capsule, appearance) = (segment.capsule, segment.appearance)
  (point, through) = (capsule.point_at(along, capsule.whole()), segment.grid.through(column, row))
  per_pixel = 1.0 / appearance.pixel_at(point)
  distance = through.cross(point).length() / through.length() * per_pixel
  Strip.of(2.0 * capsule.radius * per_pixel)
    .tapered(appearance.taper, along * appearance.foreshortening * per_pixel)
    .coverage(distance, appearance.across.x, appearance.across.y)
}
