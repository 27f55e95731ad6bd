// The true shape of a piece of a cable, for contact.stet. A segment won't do for that, since it can
// stray from the curve by more than a wire's width. For the same reason, it's all in F64.

import ./camera { Camera, Vec3 }
import ./curve { Cable, Piece }
import ./grid { Grid }

// How far a ribbon can be from the center of a pixel that it touches, in pixels.
pub const spill = 1.21

// A cable that's closer to end on than this sine is measured as if it were at this one.
pub const least_sine = 0.02

// A tangent can't stand for a cable whose radius is more than this share of its tightest bend's.
const greatest_tightness = 0.2

// Contact between two layers fades out as their depths part, and is gone when they're this many
// times as far apart as they could be out of order by.
pub const fade_factor: F32 = 2.0

// A piece's curve in the camera's space, which carries on as the rest of its cable does. Its
// parameter is from 0 to 1 along the piece, and from `first` to `last` along the cable.
//
// Its layer's depth can be out of order with another's by its `thickness`, and by its `slope` too
// if the two cross.
pub data Body {
  thickness: F32,     // How far a ray goes through its middle.
  slope: F32,         // How much its depth changes across a pixel.
  depth_margin: F32,  // Two layers aren't in contact if their depths differ by both their margins.
  is_tight: Bool,
  parabola: Parabola,
  axis: Vec3,  // A unit vector.
  radius: F64,
  start: Vec3,
  span: Vec3,
  bow: Vec3,
  first: F64,
  last: F64,
  grid: Grid<F64>,
}

// A whole cable's curve, in the scene. With the radius, it says which cable a body is part of.
pub data Parabola { start: Vec3, end: Vec3, sag: F64 }

// A point of a curve, with its parameter, and the curve's velocity there.
pub data Tangent { at: F64, point: Vec3, velocity: Vec3 }

pub fn Body.new(piece: Piece, cable: Cable, camera: Camera, down: Vec3) -> Body {
  (span, middle) = (piece.end - piece.start, piece.start.mix(piece.end, 0.5))
  lengths = (span.length_squared() * middle.length_squared()).sqrt()
  cosine = if lengths > 0.0 { span.dot(middle).abs() / lengths } else { 0.0 }
  sine = max(max(1.0 - cosine * cosine, 0.0).sqrt(), least_sine)
  pixel = max(middle.z, camera.near) / camera.focal_length
  share = piece.portion.to - piece.portion.from
  (thickness, slope) = (F32(2.0 * piece.radius / sine), F32(spill * pixel * cosine / sine))
  Body {
    thickness,
    slope,
    depth_margin: fade_factor * (thickness + slope),
    is_tight: cable.greatest_curvature(down) * piece.radius > greatest_tightness,
    parabola: Parabola { start: cable.start, end: cable.end, sag: cable.sag },
    axis: span.normalize_or_zero(),
    radius: piece.radius,
    start: piece.start,
    span,
    bow: piece.bow,
    first: -piece.portion.from / share,
    last: (1.0 - piece.portion.from) / share,
    grid: Grid<F64>.new(camera),
  }
}

pub inline fn Body.tangent_at(self, at: F64) -> Tangent {
  Tangent {
    at,
    point: @start + @span * at + @bow * (4.0 * at * (1.0 - at)),
    velocity: @span + @bow * (4.0 - 8.0 * at),
  }
}

// The point is on the surface near this piece, so two steps along the tangent are enough. Beside a
// round end, the answer is past the cable's end.
pub inline fn Body.closest_to(self, point: Vec3) -> Tangent {
  @tangent_at(@tangent_at(@tangent_at(0.5).beside(point)).beside(point))
}

// Returns the parameter at which the tangent passes closest to a point.
inline fn Tangent.beside(self, point: Vec3) -> F64 {
  @at + (point - @point).dot(@velocity) / @velocity.length_squared()
}

// Returns the same for a ray from the eye that ends at the point.
pub inline fn Tangent.in_the_way(self, point: Vec3, ray: Vec3) -> F64 {
  across = @square_part(ray)
  past = (point - @point).dot(across)
  @beside(if past > 0.0 { point - ray * (past / across.length_squared()) } else { point })
}

// Returns the part of a vector that's at right angles to the curve.
pub inline fn Tangent.square_part(self, vector: Vec3) -> Vec3 {
  vector - @velocity * (vector.dot(@velocity) / @velocity.length_squared())
}
