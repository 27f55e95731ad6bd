// Casts several rays through one pixel at a segment, to find which parts of the pixel it covers.
// A sample only says how much. fold.stet decides which pixels need this.

import ./capsule { Approach, Vec3 }
import ./coverage { larger, smaller }
import ./lighting { exposure }
import ./probe { Finding, Probe, probe_rays }
import ./segment { Segment, drawn_exposure, roundness_at }

pub const cover_rays = 64

// Each ray is in the next column of a fine grid over the pixel, and this many rows on from the ray
// before. Any odd number would give each ray a row of its own. None keeps 64 rays farther apart
// than this one does, and none does for 8 either.
const row_stride = 27

// A ray is a beam this many pixels wide, which an edge covers by degrees. If it only met or missed,
// a pixel would jump each time that an edge crossed a row of rays. A probe has fewer, so they're
// wider.
const cover_beam: F32 = 1.0 / 16.0
const probe_beam: F32 = 0.35

// A probe's ray that misses still counts for this much, and less the farther it passes. So even a
// pixel that's covered too little for any ray to be met has a light.
const stray_cover: F32 = 0.001

// How much is covered of each of the rays that are spread over a pixel, from 0 to 1.
pub type Covers = [F32; cover_rays]

// Returns where one of `count` rays passes through a pixel, from its center. No two share a row or
// a column, so a level edge is measured as finely as it can be.
pub inline fn ray_offset(ray: Int, count: Int) -> (F32, F32) {
  require 0 <= ray < count <= cover_rays, count.is_power_of_two()

  (middle, row) = (F32(count - 1) / 2.0, (ray * row_stride) & (count - 1))
  ((F32(ray) - middle) / F32(count), (F32(row) - middle) / F32(count))
}

// Adds a segment to what's covered of a pixel's rays.
pub simd fn cast_covers(edit covers: Covers, segment: Segment, column: F32, row: F32) {
  for ray in 0..cover_rays {
    (x, y) = ray_offset(ray, cover_rays)
    approach = segment.capsule.approach(segment.grid.through(column + x, row + y))
    beams = inset(segment, approach, segment.capsule.closest_point(approach)) * (1.0 / cover_beam)
    covers[ray] = larger(covers[ray], smaller(0.5 + beams, 1.0))
  }
}

// Offers the probe what each of its rays finds of a segment. Both ends are lit as round here, since
// the probe keeps only the nearest surface, and so never one that's inside the tube.
pub simd fn cast_probe(
  edit probe: Probe,
  segment: Segment,
  column: F32,
  row: F32,
  background_depth: F32,
) {
  (capsule, sunlight) = (segment.capsule, segment.sunlight)
  for ray in 0..probe_rays {
    (x, y) = ray_offset(ray, probe_rays)
    through = segment.grid.through(column + x, row + y)
    approach = capsule.approach(through)
    point = capsule.closest_point(approach)
    hit = capsule.hit(approach)
    is_cut = capsule.contains(through * segment.near)
    depth = capsule.depth_of(hit)
    beams = inset(segment, approach, point) * (1.0 / probe_beam)
    along = (hit.center - capsule.start).dot(capsule.axis) / capsule.length
    found = Finding {
      cover: larger(smaller(0.5 + beams, 1.0), stray_cover / (1.0 + beams * beams)),
      depth: larger(depth, segment.least_depth),  // A tube that's cut open is found at the cut.
      exposure: drawn_exposure(
        sunlight.at_start
          + (sunlight.at_end - sunlight.at_start) * smaller(larger(along, 0.0), 1.0),
        exposure(hit.normal.dot(sunlight.to_sun)),
        roundness_at(segment.width_at(point)),
        is_cut,
      ),
    }

    probe.offer(ray, found, ((depth >= segment.near) | is_cut) & (depth < background_depth))
  }
}

// Returns how many pixels inside the segment's edge a ray passes, beside a point of its axis.
inline fn inset(segment: Segment, approach: Approach, point: Vec3) -> F32 {
  (segment.capsule.radius - approach.ray.cross(point).length()) / segment.appearance.pixel_at(point)
}
