// What one pixel sees of one straight segment of a cable.
//
// A segment is a capsule: all the points within its radius of a line. Each pixel's ray is compared
// with it in 3D, so its width and depth are right at every point, even in a corner of a wide view
// or when it points at the eye.

import vectors { vec2, vec3 }
import ./camera { Camera }
import ./capsule { Approach, Capsule, Stretch, Vec3, half_chord, least_angle, least_length }
import ./coverage { Strip, Taper, larger, ribbon_width, smaller }
import ./curve { Piece, measured_depth }
import ./grid { Grid }
import ./lighting { exposure, mean_exposure }
import ./probe { Finding, Probe, probe_rays }
import ./band_pattern { Window }

// Neighbors that turn by less than this, which is 15 degrees, look about the same.
const greatest_turn: F32 = 0.26

// Rounding alone can put this angle between the segments of a straight cable.
const straight_angle: F32 = 1e-6

// A pixel in a corner of the widest picture spans a little more than this share of what one in the
// center does. So this only limits a tube whose axis is out of the picture, beside the eye.
const least_span = 0.005

// A tube's shading fades in from the width of a ribbon up to this many pixels. A narrower tube has
// too few pixels to show all of it, and would glitter as its bright side moved between them.
const fully_shaded_width: F32 = 4.0

// Bands crowd together inside a bend, and would meet at its center. They're kept at least this
// share of their length apart.
const least_spread = 0.25

// A ray is a beam this many pixels wide, which an edge covers by degrees. If it only met or missed,
// a pixel would jump each time that an edge crossed a row of rays. A probe has fewer, so they're
// wider.
const cover_beam: F32 = 1.0 / 16.0
const probe_beam: F32 = 0.35

// A probe's ray that misses still counts for this much, and less the farther it passes. So even a
// pixel that's covered too little for any ray to be met has a light.
const stray_cover: F32 = 0.001

// How much is covered of each of the 64 rays that are spread over a pixel, from 0 to 1.
pub type Covers = [F32; 64]

// A piece of a cable and what a pixel needs of the camera, in the camera's space.
pub type Segment {
  pub readonly is_all_ribbon: Bool,
  capsule: Capsule,
  grid: Grid<F32>,
  lit_as: Stretch,  // What it's lit as. That's itself, but endless where the cable carries on.
  across: vectors.Vec2<F32>,  // The unit vector at right angles to it in the picture.
  pixel_across: F32,  // How much of the scene a pixel spans that way, at a depth of 1.
  foreshortening: F32,  // The share of its length that shows, from 0 if it's end on to 1.
  apparent_length: F32,  // In pixels.
  taper: Taper,
  least_measured_depth: F32,
  near: F32,
  may_be_cut: Bool,
  pub readonly least_depth: F32,  // No part of its cable is drawn nearer than this.
  to_sun: Vec3,
  mean_exposure: F32,
  start_exposure: F32,  // The same at each of its ends, where it's shared with a neighbor.
  end_exposure: F32,
}
  claim @least_depth > 0.0

// `coverage` is the share of the pixel that the segment hides. `depth` is that of its surface,
// where the pixel's ray meets it or passes closest. `exposure` is the share of the sun that it gets
// there.
pub data Sample { coverage: F32, depth: F32, exposure: F32 }

// How much of the scene a pixel spans across an edge, and which way that is in the picture.
data Gauge { pixel: F32, across: vectors.Vec2<F32> }

// `to_sun` is a unit vector in the camera's space.
pub fn Segment.new(piece: Piece, camera: Camera, to_sun: vectors.Vec3<F64>) -> Segment {
  span = piece.end - piece.start
  axis = span.normalize() else vec3(1.0, 0.0, 0.0)  // With no length it's a ball, so any will do.

  // This is the normal of the plane through the eye and the axis. The farther that plane passes
  // from the picture's center, the shorter the normal's xy, and the less of the scene a pixel
  // spans. If the axis points at the eye, any plane through it will do.
  any_normal =
    axis.cross(if axis.x.abs() < 0.5 { vec3(1.0, 0.0, 0.0) } else { vec3(0.0, 1.0, 0.0) })
  normal = piece.start.cross(axis).normalize() else (any_normal / any_normal.length())
  pixel_across = max(normal.xy().length(), least_span) / camera.focal_length
  nearest = measured_depth(min(piece.start.z, piece.end.z), piece.radius, camera)
  widest = 2.0 * piece.radius / (nearest * pixel_across)
  foreshortening = piece.start.normalize_or_zero().cross(axis).length()
  pixel_at_end = measured_depth(piece.end.z, piece.radius, camera) * pixel_across
  apparent_length = F32(span.length() * foreshortening / pixel_at_end)
  mean = F32(mean_exposure(to_sun.dot(normal), to_sun.dot(normal.cross(axis))))
  Segment {
    // The margin is for rounding. It's only a shortcut, since `sample` draws ribbons too.
    is_all_ribbon: widest < 0.99 * F64(ribbon_width),
    capsule: Capsule {
      start: piece.start.to_f32(),
      axis: axis.to_f32(),
      length: F32(span.length()),
      radius: F32(piece.radius),
    },
    grid: Grid<F32>.new(camera),
    across: (normal.xy().normalize() else vec2(1.0, 0.0)).to_f32(),
    pixel_across: F32(pixel_across),
    foreshortening: F32(foreshortening),
    apparent_length,
    taper: Taper(0.0, apparent_length),
    lit_as: Stretch { from: 0.0, to: F32(span.length()) },
    least_measured_depth: F32(measured_depth(0.0, piece.radius, camera)),
    near: F32(camera.near),
    may_be_cut: min(piece.start.z, piece.end.z) - piece.radius < camera.near,
    least_depth: F32(camera.near),
    to_sun: to_sun.to_f32(),
    mean_exposure: mean,
    start_exposure: mean,
    end_exposure: mean,
  }
}

// Returns a segment for each of a cable's pieces. No point of the cable is nearer than `nearest`,
// and rounding won't put a sample there either.
pub fn Segment.chain(
  pieces: [Piece],
  nearest: F32,
  camera: Camera,
  to_sun: vectors.Vec3<F64>,
) -> List<Segment> {
  claim result.size == pieces.size
  claim every segment in result { not (segment.least_depth < nearest) }

  var chain = pieces.map(piece => Segment(piece, camera, to_sun))

  whole = chain.sum(segment => F64(segment.apparent_length))
  var before = 0.0
  for index, edit segment in chain {
    segment.least_depth = larger(nearest, segment.least_depth)
    segment.taper = Taper(F32(before), F32(whole - before))
    before += F64(segment.apparent_length)

    // A round end at a join is inside the tube. If it were lit as round, it would show as a speck
    // wherever it covers a little more of a pixel than its neighbor does. Where the cable bends
    // sharply a join does show, and fold.stet lights it again.
    if index > 0 { segment.lit_as.from = -F32.infinity() }
    if index < pieces.size - 1 { segment.lit_as.to = F32.infinity() }
  }

  // A ray meets a join's ball in both segments, and only rounding says which is the nearer.
  for index in 1..chain.size {
    if pieces[index - 1].end != pieces[index].start { continue }

    at_join = (chain[index - 1].mean_exposure + chain[index].mean_exposure) * 0.5
    chain[index - 1].end_exposure = at_join
    chain[index].start_exposure = at_join
  }

  chain
}

// Returns what the pixel in the given column and row sees. It never skips work for just some
// pixels, so that a loop over them can be vectorized. If `may_be_tube` is a constant false, the
// compiler leaves out the work that only a tube needs.
pub inline fn Segment.sample(self, column: F32, row: F32, may_be_tube: Bool = true) -> Sample {
  claim result.depth >= @least_depth

  through = @grid.through(column, row)
  approach = @capsule.approach(through)
  point = @capsule.closest_point(approach)

  // The width is measured at this point of the cable, so it can be a tube here and a ribbon in the
  // next pixel.
  at_axis = Gauge { pixel: @pixel_at(point), across: @across }
  per_axis_pixel = 1.0 / at_axis.pixel
  roundness = if may_be_tube { roundness_at(2.0 * @capsule.radius * per_axis_pixel) } else { 0.0 }

  // A ribbon is measured at its axis, which keeps its width exact, and a tube at its edge.
  toward_edge = at_axis.toward(@gauge_at_edge(approach, point), roundness)
  gauge = if roundness > 0.0 { toward_edge } else { at_axis }
  per_pixel = 1.0 / gauge.pixel
  width = 2.0 * @capsule.radius * per_pixel
  distance = approach.ray.cross(point).length() * per_pixel
  along = @capsule.whole().nearest_to(approach.closest) * @foreshortening * per_axis_pixel
  strip = Strip.of(width).tapered(@taper, along)
  coverage = strip.coverage(distance, gauge.across.x, gauge.across.y)

  hit = @capsule.hit(approach)
  depth = @capsule.depth_of(hit)
  is_ahead = (depth >= @near) & (approach.ray.dot(point) > 0.0)

  // Where the near plane cuts a tube, the tube is solid. Otherwise its joins would show inside it.
  is_cut = @may_be_cut and @capsule.contains(through * @near)

  on_surface = @tube_exposure(approach, distance, width, gauge.pixel)
  Sample {
    coverage: if is_ahead | is_cut { coverage } else { 0.0 },
    depth: larger(depth, @least_depth),
    exposure: faded(@mean_exposure, on_surface, roundness, is_cut),
  }
}

// Returns what `sample` does if `is_all_ribbon`, without the work of shading a tube.
pub inline fn Segment.sample_ribbon(self, column: F32, row: F32) -> Sample {
  Sample { ..@sample(column, row, may_be_tube: false), exposure: @mean_exposure }
}

// Returns what `sample` does, by the shortcut if there is one.
pub fn Segment.quick_sample(self, column: F32, row: F32) -> Sample {
  claim never panics
  claim result.depth >= @least_depth

  if @is_all_ribbon { @sample_ribbon(column, row) } else { @sample(column, row) }
}

// Returns the segment's width in pixels, where it's closest to the given pixel.
pub fn Segment.width_at(self, column: F32, row: F32) -> F32 {
  2.0 * @capsule.radius
    / @pixel_at(@capsule.closest_point(@capsule.approach(@grid.through(column, row))))
}

// If the near plane cuts the segment at the given place, returns the square of that point's
// distance from the axis.
pub inline fn Segment.cut_at(self, column: F32, row: F32) -> F32? {
  if not @may_be_cut { return none }

  gap_squared = @capsule.gap_squared(@grid.through(column, row) * @near)
  if gap_squared < @capsule.radius * @capsule.radius { gap_squared } else { none }
}

// Returns what a pixel sees along the cable, measured from the segment's start. The cable carries
// on past both ends, with the given curvature.
pub fn Segment.window(self, column: F32, row: F32, curvature: vectors.Vec3<F64>) -> Window {
  through = @grid.through(column, row)
  (straight, outward) = if @capsule.contains(through * @near) {
    @cut_window(through)
  } else {
    @surface_window(through)
  }

  // Bands are square to the curve, so they fan out on the outside of a bend. If they were square to
  // each segment, they'd kink at joins, and jump whenever the cable was divided differently.
  scale = 1.0 / max(1.0 - outward.dot(curvature), least_spread)
  halfway = F64(@capsule.length) / 2.0
  Window {
    middle: halfway + (straight.middle - halfway) * scale,
    size: straight.size * scale,
    start_cap: straight.start_cap * scale,
    end_cap: straight.end_cap * scale,
  }
}

// Returns the window on a straight tube's cut face, and the way to the pixel from the axis.
inline fn Segment.cut_window(self, through: Vec3) -> (Window, vectors.Vec3<F64>) {
  along = (through * @near - @capsule.start).dot(@capsule.axis)
  (size, radius) = (F64(@near * @grid.pixel_size), F64(@capsule.radius))
  outward = through * @near - @capsule.start - @capsule.axis * along
  (Window { middle: F64(along), size, start_cap: radius, end_cap: radius }, outward.to_f64())
}

// Returns the same for its surface.
inline fn Segment.surface_window(self, through: Vec3) -> (Window, vectors.Vec3<F64>) {
  approach = @capsule.approach(through)
  half_pixel = @pixel_at(@capsule.closest_point(approach)) * 0.5
  half_width = larger(@capsule.radius, half_pixel * ribbon_width)

  // These are the pixel's two sides, from -1 to 1 across the cable as it's drawn.
  center = -@capsule.start.dot(approach.normal)
  low = smaller(larger((center - half_pixel) / half_width, -1.0), 1.0)
  high = smaller(larger((center + half_pixel) / half_width, -1.0), 1.0)

  // A slanting ray meets the surface before it passes the axis, the more so the higher the surface
  // rises toward the eye. That height is found for each half of the pixel.
  (lower, upper) = (low + (high - low) * 0.25, low + (high - low) * 0.75)
  first = F64(@capsule.radius * half_chord(1.0, lower * lower))
  second = F64(@capsule.radius * half_chord(1.0, upper * upper))

  // The pixel's size along the cable, and its size across, each add to the length that it sees.
  (height, slant) = ((first + second) / 2.0, F64(approach.slant))
  hit = @capsule.hit(approach)
  pixel = larger(@capsule.depth_of(hit), @near) * @grid.pixel_size
  lengthwise =
    F64(pixel / larger((@capsule.axis.xy() - through.xy() * @capsule.axis.z).length(), least_angle))
  crosswise = 2.0 * (first - second) * slant
  per_sine = (1.0 + slant * slant).sqrt()
  window = Window {
    middle: F64(approach.closest) - height * slant,
    size: (lengthwise * lengthwise + crosswise * crosswise).sqrt(),
    start_cap: height * (per_sine + slant),
    end_cap: height * (per_sine - slant),
  }

  aside = approach.normal * (@capsule.radius * (low + high) * 0.5)
  (window, (aside + approach.normal.cross(@capsule.axis) * F32(height)).to_f64())
}

// Adds the segment to what's covered of a pixel's rays.
pub simd fn Segment.cover(self, edit covers: Covers, column: F32, row: F32) {
  for k in 0..64 {
    (x, y) = ray_offset(k, 64)
    approach = @capsule.approach(@grid.through(column + x, row + y))
    inset = @inset(approach, @capsule.closest_point(approach))
    covers[k] = larger(covers[k], smaller(0.5 + inset * (1.0 / cover_beam), 1.0))
  }
}

// Offers the probe what each of its rays finds in a pixel. Both ends are lit as round here, since
// the probe keeps only the nearest surface, and so never one that's inside the tube.
pub simd fn Segment.offer_to(
  self,
  edit probe: Probe,
  column: F32,
  row: F32,
  background_depth: F32,
) {
  for k in 0..probe_rays {
    (x, y) = ray_offset(k, probe_rays)
    through = @grid.through(column + x, row + y)
    approach = @capsule.approach(through)
    point = @capsule.closest_point(approach)
    hit = @capsule.hit(approach)
    is_cut = @capsule.contains(through * @near)
    depth = @capsule.depth_of(hit)
    beams = @inset(approach, point) * (1.0 / probe_beam)
    along =
      smaller(larger((hit.center - @capsule.start).dot(@capsule.axis) / @capsule.length, 0.0), 1.0)
    found = Finding {
      cover: larger(smaller(0.5 + beams, 1.0), stray_cover / (1.0 + beams * beams)),
      depth: larger(depth, @least_depth),  // A tube that's cut open is found at the cut.
      exposure: faded(
        @start_exposure + (@end_exposure - @start_exposure) * along,
        exposure(hit.normal.dot(@to_sun)),
        roundness_at(2.0 * @capsule.radius / @pixel_at(point)),
        is_cut,
      ),
    }

    probe.offer(k, found, ((depth >= @near) | is_cut) & (depth < background_depth))
  }
}

// Returns whether either of two neighbors can stand for the other, in a pixel that both touch.
//
// The picture alone can't tell. A bend toward the eye looks straight, but can hide part of the
// tube. And a ray that's nearly along them can come at one from above and the other from below,
// however slight the bend. So the bend is measured against the ray's own angle too.
pub inline fn Segment.is_in_line_with(self, other: Segment, column: F32, row: F32) -> Bool {
  through = @grid.through(column, row)
  aside = smaller(
    through.cross(@capsule.axis).length_squared(),
    through.cross(other.capsule.axis).length_squared(),
  )
  most = greatest_turn * greatest_turn
  (@across - other.across).length_squared() <= most
    and (@capsule.axis - other.capsule.axis).length_squared() * through.length_squared()
      <= larger(aside * most, straight_angle * straight_angle)
}

pub inline fn Segment.is_nearer_than(self, other: Segment) -> Bool {
  @capsule.start.z + @capsule.axis.z * @capsule.length * 0.5
    < other.capsule.start.z + other.capsule.axis.z * other.capsule.length * 0.5
}

// Returns how much of a pixel a ribbon covers with just the point where the next segment starts.
pub fn Segment.coverage_at_join(self, next: Segment, column: F32, row: F32) -> F32 {
  larger(@coverage_at(@capsule.length, column, row), next.coverage_at(0.0, column, row))
}

inline fn Segment.coverage_at(self, along: F32, column: F32, row: F32) -> F32 {
  (point, through) = (@capsule.point_at(along, @capsule.whole()), @grid.through(column, row))
  per_pixel = 1.0 / @pixel_at(point)
  distance = through.cross(point).length() / through.length() * per_pixel
  strip =
    Strip.of(2.0 * @capsule.radius * per_pixel).tapered(@taper, along * @foreshortening * per_pixel)
  strip.coverage(distance, @across.x, @across.y)
}

// Returns where one of `count` rays passes through a pixel, from its center. No two share a row or
// a column, so a level edge is measured as finely as it can be.
pub inline fn ray_offset(ray: Int, count: Int) -> (F32, F32) {
  require 0 <= ray < count <= 64, count.is_power_of_two()

  middle = F32(count - 1) / 2.0
  ((F32(ray) - middle) / F32(count), (F32((ray * 27) & (count - 1)) - middle) / F32(count))
}

// Returns how much of the scene a pixel spans across the segment, at a point of its axis.
inline fn Segment.pixel_at(self, point: Vec3) -> F32 {
  larger(point.z, @least_measured_depth) * @pixel_across
}

// Returns how many pixels inside the segment's edge a ray passes, beside a point of its axis.
inline fn Segment.inset(self, approach: Approach, point: Vec3) -> F32 {
  (@capsule.radius - approach.ray.cross(point).length()) / @pixel_at(point)
}

// Returns the gauge where a ray passes the tube's edge, beside a point of its axis. The edge can be
// at quite another depth and slope than the axis, if it's close to the eye or in a wide view.
inline fn Segment.gauge_at_edge(self, approach: Approach, point: Vec3) -> Gauge {
  aside = approach.ray.cross(point)
  outward = approach.ray.cross(aside) * (1.0 / larger(aside.length(), least_length))
  depth = larger(point.z + outward.z * @capsule.radius, @near)

  // A ray through the axis has no way outward, and the margin gives it one.
  across = outward.xy().abs() + 1e-6
  Gauge { pixel: depth * across.length() * @grid.pixel_size, across }
}

// Returns the gauge that's `share` of the way to another, with a unit vector across.
inline fn Gauge.toward(self, other: Gauge, share: F32) -> Gauge {
  across = @across.abs() * (1.0 - share) + other.across * share
  Gauge {
    pixel: @pixel * (1.0 - share) + other.pixel * share,
    across: across * (1.0 / across.length()),
  }
}

// Returns how much of a tube's shading shows, from 0 for a ribbon up to 1.
inline fn roundness_at(width: F32) -> F32 {
  ramp = (width - ribbon_width) * (1.0 / (fully_shaded_width - ribbon_width))
  smaller(larger(ramp, 0.0), 1.0)
}

// Returns the exposure that a tube's surface is drawn with. A cut face is lit evenly.
inline fn faded(mean: F32, on_surface: F32, roundness: F32, is_cut: Bool) -> F32 {
  mean + (on_surface - mean) * if is_cut { 0.0 } else { roundness }
}

// `distance` and `width` are in pixels, and `pixel` is the size of one in the scene.
inline fn Segment.tube_exposure(
  self,
  approach: Approach,
  distance: F32,
  width: F32,
  pixel: F32,
) -> F32 {
  // An edge pixel is lit by the middle of the part that's covered. Its own center is often on the
  // rim, whose light changes fast enough to glitter. Widening the tube brings that point under it.
  half = larger(width, ribbon_width) * 0.5
  middle = (distance + (half - 0.5)) * 0.5
  radius = half * pixel * if middle < distance { distance / middle } else { 1.0 }
  exposure(@capsule.hit_as(approach, radius, @lit_as).normal.dot(@to_sun))
}
