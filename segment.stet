// What one pixel sees of one straight segment of a cable.
//
// Each pixel's ray is compared with the segment's capsule in 3D, so its width and depth are right
// at every point, even in a corner of a wide view or when it points at the eye. By that width, the
// pixel sees a shaded tube or an evenly lit ribbon.

import vectors { Vec2, vec2, vec3 }
import ./camera { Camera }
import ./capsule { Approach, Capsule, Stretch, Vec3, least_length }
import ./coverage { Strip, Taper, larger, ribbon_width, smaller }
import ./curve { Piece, measured_depth }
import ./grid { Grid }
import ./lighting { exposure, mean_exposure }

// A tube's shading fades in from the width of a ribbon up to this many pixels. A narrower tube has
// too few pixels to show all of it, and would glitter as its bright side moved between them.
const fully_shaded_width: F32 = 4.0

// A pixel in a corner of the widest picture spans a little more than this share of what one in the
// center does. So this only limits a tube whose axis is out of the picture, beside the eye.
const least_span = 0.005

// A piece of a cable and what a pixel needs of the camera, in the camera's space.
pub type Segment {
  pub readonly capsule: Capsule,
  pub readonly appearance: Appearance,
  pub readonly sunlight: Sunlight,
  pub readonly grid: Grid<F32>,
  pub readonly near: F32,
  pub readonly least_depth: F32,  // No part of its cable is drawn nearer than this.
  pub readonly may_be_cut: Bool,
  pub readonly is_all_ribbon: Bool,
}
  claim @least_depth > 0.0

// How a segment lies in the picture.
pub data Appearance {
  across: Vec2<F32>,    // The unit vector at right angles to it.
  pixel_across: F32,    // How much of the scene a pixel spans that way, at a depth of 1.
  foreshortening: F32,  // The share of its length that shows, from 0 if it's end on to 1.
  length: F32,          // In pixels.
  taper: Taper,
  least_measured_depth: F32,
}

// How the sun falls on a segment.
pub data Sunlight {
  to_sun: Vec3,
  lit_as: Stretch,  // That's the segment itself, but endless where the cable carries on.
  mean: F32,        // Its mean exposure, which is a ribbon's.
  at_start: F32,    // The same at each of its ends, where it's shared with a neighbor.
  at_end: F32,
}

// `coverage` is the share of the pixel that the segment hides. `depth` is that of its surface,
// where the pixel's ray meets it or passes closest. `exposure` is the share of the sun that it gets
// there.
pub data Sample { coverage: F32, depth: F32, exposure: F32 }

// How much of the scene a pixel spans across an edge, and which way that is in the picture.
data Gauge { pixel: F32, across: Vec2<F32> }

// Returns what the pixel in the given column and row sees. It never skips work for just some
// pixels, so that a loop over them can be vectorized. If `may_be_tube` is a constant false, the
// compiler leaves out the work that only a tube needs.
pub inline fn Segment.sample(self, column: F32, row: F32, may_be_tube: Bool = true) -> Sample {
  claim result.depth >= @least_depth

  through = @grid.through(column, row)
  approach = @capsule.approach(through)
  point = @capsule.closest_point(approach)

  // The width is measured at this point of the cable, so it can be a tube here and a ribbon in the
  // next pixel.
  at_axis = Gauge { pixel: @appearance.pixel_at(point), across: @appearance.across }
  per_axis_pixel = 1.0 / at_axis.pixel
  roundness = if may_be_tube { roundness_at(2.0 * @capsule.radius * per_axis_pixel) } else { 0.0 }

  // A ribbon is measured at its axis, which keeps its width exact, and a tube at its edge.
  toward_edge = at_axis.toward(@gauge_at_edge(approach, point), roundness)
  gauge = if roundness > 0.0 { toward_edge } else { at_axis }
  per_pixel = 1.0 / gauge.pixel
  width = 2.0 * @capsule.radius * per_pixel
  distance = approach.ray.cross(point).length() * per_pixel
  along = @capsule.whole().nearest_to(approach.closest) * @appearance.foreshortening
  strip = Strip.of(width).tapered(@appearance.taper, along * per_axis_pixel)
  coverage = strip.coverage(distance, gauge.across.x, gauge.across.y)

  depth = @capsule.depth_of(@capsule.hit(approach))
  is_ahead = (depth >= @near) & (approach.ray.dot(point) > 0.0)

  // Where the near plane cuts a tube, the tube is solid. Otherwise its joins would show inside it.
  is_cut = @may_be_cut and @capsule.contains(through * @near)

  on_surface = @tube_exposure(approach, distance, width, gauge.pixel)
  Sample {
    coverage: if is_ahead | is_cut { coverage } else { 0.0 },
    depth: larger(depth, @least_depth),
    exposure: drawn_exposure(@sunlight.mean, on_surface, roundness, is_cut),
  }
}

// Returns what `sample` does if `is_all_ribbon`, without the work of shading a tube.
pub inline fn Segment.sample_ribbon(self, column: F32, row: F32) -> Sample {
  Sample { ..@sample(column, row, may_be_tube: false), exposure: @sunlight.mean }
}

// Returns what `sample` does, by the shortcut if there is one.
pub fn Segment.quick_sample(self, column: F32, row: F32) -> Sample {
  claim never panics
  claim result.depth >= @least_depth

  if @is_all_ribbon { @sample_ribbon(column, row) } else { @sample(column, row) }
}

// Returns the segment's width in pixels, at a point of its axis.
pub inline fn Segment.width_at(self, point: Vec3) -> F32 {
  2.0 * @capsule.radius / @appearance.pixel_at(point)
}

// Returns how much of the scene a pixel spans across the segment, at a point of its axis.
pub inline fn Appearance.pixel_at(self, point: Vec3) -> F32 {
  larger(point.z, @least_measured_depth) * @pixel_across
}

// Returns the gauge where a ray passes the tube's edge, beside a point of its axis. The edge can be
// at quite another depth and slope than the axis, if it's close to the eye or in a wide view.
inline fn Segment.gauge_at_edge(self, approach: Approach, point: Vec3) -> Gauge {
  aside = approach.ray.cross(point)
  outward = approach.ray.cross(aside) * (1.0 / larger(aside.length(), least_length))
  depth = larger(point.z + outward.z * @capsule.radius, @near)

  // A ray through the axis has no way outward, and the margin gives it one.
  across = outward.xy().abs() + 1e-6
  Gauge { pixel: depth * across.length() * @grid.pixel_size, across }
}

// Returns the gauge that's `share` of the way to another, with a unit vector across.
inline fn Gauge.toward(self, other: Gauge, share: F32) -> Gauge {
  across = @across.abs() * (1.0 - share) + other.across * share
  Gauge {
    pixel: @pixel * (1.0 - share) + other.pixel * share,
    across: across * (1.0 / across.length()),
  }
}

// Returns how much of a tube's shading shows, from 0 for a ribbon up to 1.
pub inline fn roundness_at(width: F32) -> F32 {
  ramp = (width - ribbon_width) * (1.0 / (fully_shaded_width - ribbon_width))
  smaller(larger(ramp, 0.0), 1.0)
}

// Returns the exposure that a tube's surface is drawn with. A cut face is lit evenly.
pub inline fn drawn_exposure(mean: F32, on_surface: F32, roundness: F32, is_cut: Bool) -> F32 {
  mean + (on_surface - mean) * if is_cut { 0.0 } else { roundness }
}

// `distance` and `width` are in pixels, and `pixel` is the size of one in the scene.
inline fn Segment.tube_exposure(
  self,
  approach: Approach,
  distance: F32,
  width: F32,
  pixel: F32,
) -> F32 {
  // An edge pixel is lit by the middle of the part that's covered. Its own center is often on the
  // rim, whose light changes fast enough to glitter. Widening the tube brings that point under it.
  half = larger(width, ribbon_width) * 0.5
  middle = (distance + (half - 0.5)) * 0.5
  radius = half * pixel * if middle < distance { distance / middle } else { 1.0 }
  exposure(@capsule.hit_as(approach, radius, @sunlight.lit_as).normal.dot(@sunlight.to_sun))
}

// `to_sun` is a unit vector in the camera's space.
pub fn Segment.new(piece: Piece, camera: Camera, to_sun: vectors.Vec3<F64>) -> Segment {
  span = piece.end - piece.start
  axis = span.normalize() else vec3(1.0, 0.0, 0.0)  // With no length it's a ball, so any will do.

  // This is the normal of the plane through the eye and the axis. The farther that plane passes
  // from the picture's center, the shorter the normal's xy, and the less of the scene a pixel
  // spans. If the axis points at the eye, any plane through it will do.
  any_normal =
    axis.cross(if axis.x.abs() < 0.5 { vec3(1.0, 0.0, 0.0) } else { vec3(0.0, 1.0, 0.0) })
  normal = piece.start.cross(axis).normalize() else (any_normal / any_normal.length())
  pixel_across = max(normal.xy().length(), least_span) / camera.focal_length
  nearest = measured_depth(min(piece.start.z, piece.end.z), piece.radius, camera)
  widest = 2.0 * piece.radius / (nearest * pixel_across)
  foreshortening = piece.start.normalize_or_zero().cross(axis).length()
  pixel_at_end = measured_depth(piece.end.z, piece.radius, camera) * pixel_across
  apparent_length = F32(span.length() * foreshortening / pixel_at_end)
  mean = F32(mean_exposure(to_sun.dot(normal), to_sun.dot(normal.cross(axis))))
  Segment {
    capsule: Capsule {
      start: piece.start.to_f32(),
      axis: axis.to_f32(),
      length: F32(span.length()),
      radius: F32(piece.radius),
    },
    appearance: Appearance {
      across: (normal.xy().normalize() else vec2(1.0, 0.0)).to_f32(),
      pixel_across: F32(pixel_across),
      foreshortening: F32(foreshortening),
      length: apparent_length,
      taper: Taper(0.0, apparent_length),
      least_measured_depth: F32(measured_depth(0.0, piece.radius, camera)),
    },
    sunlight: Sunlight {
      to_sun: to_sun.to_f32(),
      lit_as: Stretch { from: 0.0, to: F32(span.length()) },
      mean,
      at_start: mean,
      at_end: mean,
    },
    grid: Grid<F32>.new(camera),
    near: F32(camera.near),
    least_depth: F32(camera.near),
    may_be_cut: min(piece.start.z, piece.end.z) - piece.radius < camera.near,
    // The margin is for rounding. It's only a shortcut, since `sample` draws ribbons too.
    is_all_ribbon: widest < 0.99 * F64(ribbon_width),
  }
}

// Returns a segment for each of a cable's pieces. No point of the cable is nearer than `nearest`,
// and rounding won't put a sample there either.
pub fn Segment.chain(
  pieces: [Piece],
  nearest: F32,
  camera: Camera,
  to_sun: vectors.Vec3<F64>,
) -> List<Segment> {
  claim result.size == pieces.size
  claim every segment in result { not (segment.least_depth < nearest) }

  var chain = pieces.map(piece => Segment(piece, camera, to_sun))

  whole = chain.sum(segment => F64(segment.appearance.length))
  var before = 0.0
  for index, edit segment in chain {
    segment.least_depth = larger(nearest, segment.least_depth)
    segment.appearance.taper = Taper(F32(before), F32(whole - before))
    before += F64(segment.appearance.length)

    // A round end at a join is inside the tube. If it were lit as round, it would show as a speck
    // wherever it covers a little more of a pixel than its neighbor does. Where the cable bends
    // sharply a join does show, and fold.stet lights it again.
    if index > 0 { segment.sunlight.lit_as.from = -F32.infinity() }
    if index < pieces.size - 1 { segment.sunlight.lit_as.to = F32.infinity() }
  }

  // A ray meets a join's ball in both segments, and only rounding says which is the nearer.
  for index in 1..chain.size {
    if pieces[index - 1].end != pieces[index].start { continue }

    at_join = (chain[index - 1].sunlight.mean + chain[index].sunlight.mean) * 0.5
    chain[index - 1].sunlight.at_end = at_join
    chain[index].sunlight.at_start = at_join
  }

  chain
}
