// Cables, and the division of their curves into straight pieces.

import shading { Rgb }
import ./camera { Camera, Vec3, is_in_range, max_length }
import ./coverage { ribbon_width }

// How far a piece may stray from the curve, in pixels. It's also the most that a cable can jump
// when it's divided differently in the next frame.
const tolerance = 1.0 / 16.0

// The longest that a piece may be, as a share of its depth. This keeps its width on screen nearly
// even, so that its outline is tight.
const max_relative_length = 0.5

// The same, in pixels. Through a long lens, a longer piece would be misplaced by F32's rounding.
const max_pixel_length = 16_384.0

// Halving the longest cable 80 times takes it below the shortest piece, so this is never reached.
const max_halvings = 100

type Halvings = Int where 0 <= it <= max_halvings

// Half a pixel's diagonal, rounded up.
const pixel_radius = 0.71

// A cable hangs in a parabola, whose middle is `sag` below the middle of the line between its
// ends. A negative sag makes an arch. `color` is in linear light.
pub data Cable { start: Vec3, end: Vec3, sag: F64, diameter: F64, color: Rgb, bands: Bands? = none }

// From its start, a cable has its own color and this one by turns, each for `length`. That's in the
// scene's units, and is measured along the cable as it hangs.
pub data Bands { color: Rgb, length: F64 }

pub table CableFault | message: Str {
  ends               | "its ends must have coordinates within 1e12 of zero"
  sag                | "its sag must be within 1e12 of zero"
  diameter           | "its diameter must be from 0 to 1e12"
  color              | "its color must be finite"
  band_length        | "its band length must be above 0, and at most 1e12"
  band_color         | "its bands' color must be finite"
}

// Returns what keeps the cable from being drawn, if anything does.
pub fn Cable.fault(self) -> CableFault? {
  spec lengths = [@start.x, @start.y, @start.z, @end.x, @end.y, @end.z, @sag, @diameter]
  claim (result is none)
    == (lengths.all(length => -1e12 <= length <= 1e12)
      and @diameter >= 0.0
      and [@color.r, @color.g, @color.b].all(part => part.is_finite())
      and if @bands is some(bands) { 0.0 < bands.length <= 1e12 and is_finite_color(bands.color) })

  if not is_in_range(@start) or not is_in_range(@end) { return :ends }
  if not (@sag.abs() <= max_length) { return :sag }
  if not (0.0 <= @diameter <= max_length) { return :diameter }
  if not is_finite_color(@color) { return :color }
  if @bands is some(bands) {
    if not (0.0 < bands.length <= max_length) { return :band_length }
    if not is_finite_color(bands.color) { return :band_color }
  }

  none
}

pub fn is_finite_color(color: Rgb) -> Bool {
  claim result == [color.r, color.g, color.b].all(part => -F32.infinity() < part < F32.infinity())

  color.r.is_finite() and color.g.is_finite() and color.b.is_finite()
}

// Part of a cable, by the parabola's parameter, which is 0 at its start and 1 at its end.
pub data Portion { from: F64 = 0.0, to: F64 = 1.0 }

// Returns how fast, and which way, a point moves through the scene as that parameter grows.
pub fn Cable.velocity(self, at: F64, down: Vec3) -> Vec3 {
  @end - @start + down * (4.0 * @sag * (1.0 - 2.0 * at))
}

// Returns a vector toward the center of the cable's bend there, whose length is 1 over its radius.
pub fn Cable.curvature(self, at: F64, down: Vec3) -> Vec3 {
  (velocity, pull) = (@velocity(at, down), down * (-8.0 * @sag))
  per_square = 1.0 / velocity.length_squared()
  curvature = (pull - velocity * (pull.dot(velocity) * per_square)) * per_square

  // A cable that has stopped to double straight back bends no one way.
  if curvature.is_finite() { curvature } else { Vec3.zero() }
}

// Returns the length of the curvature where that's greatest.
pub fn Cable.greatest_curvature(self, down: Vec3) -> F64 {
  if @sag == 0.0 { return 0.0 }

  // That's where it's level, or else at the end that's closest to level. A tiny sag can make
  // this infinite, but not NaN.
  level_at = 0.5 + (@end - @start).dot(down) / (8.0 * @sag)
  @curvature(level_at.clamp(0.0, 1.0), down).length()
}

// Returns the length of the cable as it hangs, from its start to a value of the parameter.
pub fn Cable.length_to(self, at: F64, down: Vec3) -> F64 {
  level = (@end - @start).cross(down).length()
  (first, last) = (@velocity(0.0, down).dot(down), @velocity(at, down).dot(down))
  speeds = level.hypot(first) + level.hypot(last)
  if speeds == 0.0 { return 0.0 }

  // The textbook's formula divides a difference by the sag, so it's all rounding for a taut cable.
  // This is the same one, as a sum of terms that are never negative. `turn` is only 1 if a cable
  // doubles straight back, and then `level` is too small to count.
  turn = (last - first).abs() / speeds
  curving = if 0.0 < turn < 1.0 { turn.atanh() / turn } else { 1.0 }
  at * (speeds / 4.0 + ((first + last).powi(2) / 4.0 + level * level * curving) / speeds)
}

// A straight piece of a cable, in the camera's space. `bow` goes from its middle to the curve's.
pub data Piece {
  start: Vec3,
  end: Vec3,
  radius: F64,
  portion: Portion = Portion {},
  bow: Vec3 = Vec3.zero(),
}

// Part of a parabola in the camera's space, as a quadratic Bézier curve. It lies inside the
// triangle of its three points.
data Arc { start: Vec3, control: Vec3, end: Vec3, radius: F64, portion: Portion = Portion {} }

// Divides a cable that has no fault into pieces, in order from its start, and leaves out those
// that can't be in the picture. `down` is the unit vector that the cable sags along.
pub fn divide(cable: Cable, camera: Camera, down: Vec3) -> List<Piece> {
  start = camera.point_to_view(cable.start)
  end = camera.point_to_view(cable.end)
  control = (start + end) * 0.5 + camera.direction_to_view(down) * (2.0 * cable.sag)
  var pieces = List<Piece>()
  Arc { start, control, end, radius: cable.diameter / 2.0 }.divide(
    camera,
    max_halvings,
    edit pieces,
  )
  pieces
}

// Returns the depth that a cable's size on screen is measured at. The axis of a tube that brushes
// the eye can have a depth of zero or less, where a pixel would have no size.
pub fn measured_depth(depth: F64, radius: F64, camera: Camera) -> F64 {
  max(depth, max(camera.near, radius))
}

// Returns how far a cable's axis can be from the ray of a pixel that the cable touches, where the
// axis is no deeper than `depth`.
pub fn touching_distance(radius: F64, depth: F64, camera: Camera) -> F64 {
  // A tube's pixels are measured at its edge, which can be deeper than its axis.
  pixel = (measured_depth(depth, radius, camera) + radius) / camera.focal_length
  max(radius, F64(ribbon_width) / 2.0 * pixel) + pixel_radius * pixel
}

fn Arc.divide(self, camera: Camera, halvings: Halvings, edit pieces: List<Piece>) {
  decreases halvings

  if @is_out_of_view(camera) { return }
  if halvings == 0 or @is_straight_enough(camera) {
    pieces.push(Piece { start: @start, end: @end, radius: @radius, portion: @portion, bow: @bow() })
    return
  }

  // Both halves get the very same middle point, so there's no gap between them.
  first = (@start + @control) * 0.5
  second = (@control + @end) * 0.5
  middle = (first + second) * 0.5
  halfway = (@portion.from + @portion.to) * 0.5
  before = Arc { ..self, control: first, end: middle, portion: Portion { ..@portion, to: halfway } }
  after = Arc {
    ..self,
    start: middle,
    control: second,
    portion: Portion { ..@portion, from: halfway },
  }

  before.divide(camera, halvings - 1, edit pieces)
  after.divide(camera, halvings - 1, edit pieces)
}

fn Arc.is_out_of_view(self, camera: Camera) -> Bool {
  deepest = @most(point => point.z)
  if deepest + @radius < camera.near { return true }

  margin = touching_distance(@radius, deepest, camera)
  (slope_x, slope_y) = edge_slopes(camera)
  @most(point => point.z * slope_x - point.x) < -margin * (1.0 + slope_x)
    or @most(point => point.z * slope_x + point.x) < -margin * (1.0 + slope_x)
    or @most(point => point.z * slope_y - point.y) < -margin * (1.0 + slope_y)
    or @most(point => point.z * slope_y + point.y) < -margin * (1.0 + slope_y)
}

fn Arc.is_straight_enough(self, camera: Camera) -> Bool {
  depth = measured_depth(-@most(point => -point.z), @radius, camera)
  bow = @bow().length()

  // Perspective magnifies most in the picture's corners.
  (slope_x, slope_y) = edge_slopes(camera)
  stretch = (1.0 + slope_x * slope_x + slope_y * slope_y).sqrt()
  longest = min(max_relative_length, max_pixel_length / camera.focal_length) * depth
  bow * camera.focal_length * stretch <= tolerance * depth and (@end - @start).length() <= longest
}

fn Arc.bow(self) -> Vec3 { (@control - (@start + @end) * 0.5) * 0.5 }

// Returns the largest value that a linear function has on the arc's triangle.
fn Arc.most(self, f: fn(Vec3) -> F64) -> F64 { max(f(@start), max(f(@control), f(@end))) }

// Returns x / z at the picture's right edge, and y / z at its bottom.
fn edge_slopes(camera: Camera) -> (F64, F64) {
  (F64(camera.width) / 2.0 / camera.focal_length, F64(camera.height) / 2.0 / camera.focal_length)
}
