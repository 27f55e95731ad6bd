// Which of two cables is in front, in a pixel where they touch or nearly do.
//
// A layer's depth is that of one point, at or beside the pixel's center. A wire can be a pixel away
// from that, where the cable that it lies on is higher or lower by far more than the wire is thick.
// So their depths can be in the wrong order, and this looks along the rays through the wire itself.
//
// It's all in F64, and uses the true curves, since a segment can stray by more than a wire's width.

import ./camera { Camera, Vec3 }
import ./coverage { ribbon_width }
import ./curve { Cable, Piece }
import ./grid { Grid }
import ./run { Spot }

// How far a ribbon can be from the center of a pixel that it touches, in pixels.
const spill = 1.21

// A cable that's closer to end on than this sine is measured as if it were at this one.
const least_sine = 0.02

// Two cables cross if the sine of their angle is over this, which is 15 degrees.
const least_crossing = 0.26

// A tangent can't stand for a cable whose radius is more than this share of its tightest bend's.
const greatest_tightness = 0.2

// A wire is tested at this many points across its part of a pixel.
const point_count = 4

// A piece's curve in the camera's space, which carries on as the rest of its cable does. Its
// parameter is from 0 to 1 along the piece, and from `first` to `last` along the cable.
//
// Its layer's depth can be out of order with another's by its `thickness`, and by its `slope`
// across the pixel too if the two cross. Each is doubled, so that there's room to fade out.
pub type Body {
  thickness: F32,
  slope: F32,
  is_tight: Bool,
  cable: (Vec3, Vec3, F64),  // Its ends and its sag, which with the radius say which cable it is.
  axis: Vec3,                // A unit vector.
  radius: F64,
  start: Vec3,
  span: Vec3,
  bow: Vec3,
  first: F64,
  last: F64,
  grid: Grid<F64>,
}

// What `overturned` needs to know of a layer.
pub data Contact { body: read Box<Body>, depth: F32, coverage: F32 }

// A point of a curve, with its parameter, and the curve's velocity there.
data Tangent { at: F64, point: Vec3, velocity: Vec3 }

// A point as the eye sees it in a tube's cross section: how far it is to one side of the axis, and
// how far behind that.
data Offset { aside: F64, behind: F64 }

// The unit vectors that measure an Offset.
data Section { side: Vec3, back: Vec3 }

// The share of a wire's width that's hidden, where it's the most and the least so around a pixel.
// The host is taken as endless, so `trust` in what it hides falls to 0 at its round end.
data Hiding { most: F64, least: F64, trust: F64 }

pub fn Body.new(piece: Piece, cable: Cable, camera: Camera, down: Vec3) -> Body {
  (span, middle) = (piece.end - piece.start, piece.start.mix(piece.end, 0.5))
  lengths = (span.length_squared() * middle.length_squared()).sqrt()
  cosine = if lengths > 0.0 { span.dot(middle).abs() / lengths } else { 0.0 }
  sine = max(max(1.0 - cosine * cosine, 0.0).sqrt(), least_sine)
  pixel = max(middle.z, camera.near) / camera.focal_length
  share = piece.portion.to - piece.portion.from
  lowest = (0.5 + (cable.end - cable.start).dot(down) / (8.0 * cable.sag)).clamp(0.0, 1.0)
  Body {
    is_tight: cable.curvature(lowest, down).length() * piece.radius > greatest_tightness,
    thickness: F32(4.0 * piece.radius / sine),
    slope: F32(2.0 * spill * pixel * cosine / sine),
    cable: (cable.start, cable.end, cable.sag),
    axis: span.normalize_or_zero(),
    radius: piece.radius,
    start: piece.start,
    span,
    bow: piece.bow,
    first: -piece.portion.from / share,
    last: (1.0 - piece.portion.from) / share,
    grid: Grid<F64>.new(camera),
  }
}

// Two layers are in the right order if their depths differ by the sum of their margins.
pub inline fn Body.depth_margin(self) -> F32 { @thickness + @slope }

// Returns the share of two layers' overlap in which the deeper one is really in front. If either
// cable is end on or has no length, this may be NaN, and their order should be left as it is.
pub inline fn overturned(nearer: Contact, deeper: Contact, spot: Spot) -> F64 {
  (one, other) = (nearer.body, deeper.body)
  if one.is_tight or other.is_tight { return 0.0 }

  // fold.stet deals with a cable that meets itself. Twins are left in the order they're listed in.
  if one.radius == other.radius and (one.cable == other.cable or nearer.depth == deeper.depth) {
    return 0.0
  }

  // A cable that's set deep into another, as a hanger is, doesn't lie on it. A bridge has thousands
  // of these pixels, so they mustn't be traced.
  normal = one.axis.cross(other.axis)
  (sine, core) = (normal.length(), max(one.radius, other.radius) / 2.0)
  if sine > least_crossing and (one.start - other.start).dot(normal).abs() < core * sine {
    return 0.0
  }

  // It fades out, so that nothing jumps as two cables part.
  margin = one.thickness + other.thickness + (one.slope + other.slope) * F32(sine)
  closeness = min(2.0 - 2.0 * (deeper.depth - nearer.depth) / margin, 1.0)
  if closeness > 0.0 { F64(closeness) * traced_share(nearer, deeper, spot) } else { 0.0 }
}

fn traced_share(nearer: Contact, deeper: Contact, spot: Spot) -> F64 {
  claim never panics

  ray = nearer.body.grid.through(F64(spot.column), F64(spot.row))
  one = nearer.body.closest_to(ray * F64(nearer.depth))
  other = deeper.body.closest_to(ray * F64(deeper.depth))

  // The thinner is the wire. Of two that are alike, it's the one on the eye's side of the other.
  is_wire_deeper = if deeper.body.radius == nearer.body.radius {
    one.way_to(other).dot(ray) < 0.0
  } else {
    deeper.body.radius < nearer.body.radius
  }

  (wire, on_wire, host, on_host) = if is_wire_deeper {
    (deeper, other, nearer, one)
  } else {
    (nearer, one, deeper, other)
  }

  hiding = hiding_of(wire.body, on_wire, host.body, on_host, ray)
  surely_in_front = 1.0 - min(hiding.most / F64(host.coverage), 1.0)
  surely_behind = min(hiding.least / F64(host.coverage), 1.0)

  // The rest enters its host here, or crosses behind it, and stays where its depth puts it. So that
  // the pixel doesn't jump as the two depths cross, it's split evenly when they're the same.
  quarter_pixel = F64(wire.depth) * wire.body.grid.pixel_size / 4.0
  margin = F64(wire.body.thickness) / 4.0 * min(quarter_pixel / wire.body.radius, 1.0)
  tie = max(1.0 - F64(deeper.depth - nearer.depth) / margin, 0.0)
  in_doubt = (1.0 - surely_in_front - surely_behind) * tie / 2.0
  if is_wire_deeper { return surely_in_front + in_doubt * hiding.trust }
  (surely_behind + in_doubt) * hiding.trust
}

// Returns how much a host hides of a wire, from the tangent of each where the pixel sees it.
fn hiding_of(wire: Body, on_wire: Tangent, host: Body, seen: Tangent, through: Vec3) -> Hiding {
  ray = unit(through)
  pixel = on_wire.point.z.abs() * wire.grid.pixel_size

  // A curved host is taken as its tangent at the place that's most in the wire's way.
  on_host = host.tangent_at(seen.in_the_way(on_wire.point, ray))
  section = on_host.section(ray)

  // This is the wire's length on each side of the pixel that could touch it.
  way = unit(on_wire.velocity)
  length = spill * pixel / max(way.cross(ray).length(), least_sine)
  along = section.offset(way * length)

  // These are the pixel's two sides, from -1 to 1 across the wire as it's drawn.
  own = on_wire.section(ray)
  half_width = max(wire.radius, pixel * F64(ribbon_width) / 2.0)
  limit = half_width + 0.4 * pixel  // A pixel that's touched only at a corner still has some.
  middle = (-on_wire.point.dot(own.side)).clamp(-limit, limit)
  low = max((middle - 0.5 * pixel) / half_width, -1.0)
  step = (min((middle + 0.5 * pixel) / half_width, 1.0) - low) / F64(point_count)

  to_end = min(on_host.at - host.first, host.last - on_host.at) * on_host.velocity.length()
  trust = (to_end / (length + wire.radius)).clamp(0.0, 1.0)
  var hiding = Hiding { most: 0.0, least: 0.0, trust }
  for number in 0..point_count {
    across = low + step * (F64(number) + 0.5)
    outward = own.side * across - own.back * (1.0 - across * across).sqrt()
    surface = on_wire.point + outward * wire.radius
    (least, most) = section.offset(surface - on_host.point).distances_along(along)

    // A point that touches the host is hidden. It comes into view over half of the way to the next.
    per_clearance = 2.0 / (step * wire.radius)
    hiding.most += (1.0 - (least - host.radius) * per_clearance).clamp(0.0, 1.0) / F64(point_count)
    hiding.least += (1.0 - (most - host.radius) * per_clearance).clamp(0.0, 1.0) / F64(point_count)
  }

  hiding
}

inline fn Body.tangent_at(self, at: F64) -> Tangent {
  Tangent {
    at,
    point: @start + @span * at + @bow * (4.0 * at * (1.0 - at)),
    velocity: @span + @bow * (4.0 - 8.0 * at),
  }
}

// The point is on the surface near this piece, so two steps along the tangent are enough. Beside a
// round end, the answer is past the cable's end.
inline fn Body.closest_to(self, point: Vec3) -> Tangent {
  @tangent_at(@tangent_at(@tangent_at(0.5).beside(point)).beside(point))
}

// Returns the parameter at which the tangent passes closest to a point.
inline fn Tangent.beside(self, point: Vec3) -> F64 {
  @at + (point - @point).dot(@velocity) / @velocity.length_squared()
}

// Returns the same for a ray from the eye that ends at the point.
inline fn Tangent.in_the_way(self, point: Vec3, ray: Vec3) -> F64 {
  across = @square_part(ray)
  past = (point - @point).dot(across)
  @beside(if past > 0.0 { point - ray * (past / across.length_squared()) } else { point })
}

// Returns which way another curve's tangent is from this one's, where they're closest.
inline fn Tangent.way_to(self, other: Tangent) -> Vec3 {
  (between, normal) = (other.point - @point, unit(@velocity).cross(unit(other.velocity)))
  if normal.length() > least_crossing { return normal * between.dot(normal) }
  @square_part(between) + other.square_part(between)
}

// Returns the part of a vector that's at right angles to the curve.
inline fn Tangent.square_part(self, vector: Vec3) -> Vec3 {
  vector - @velocity * (vector.dot(@velocity) / @velocity.length_squared())
}

inline fn Tangent.section(self, ray: Vec3) -> Section {
  side = unit(ray.cross(@velocity))
  Section { side, back: unit(@velocity).cross(side) }
}

inline fn Section.offset(self, vector: Vec3) -> Offset {
  Offset { aside: vector.dot(@side), behind: vector.dot(@back) }
}

// Returns the least and the greatest distance of the points up to `half` each way from this one.
inline fn Offset.distances_along(self, half: Offset) -> (F64, F64) {
  // The least is where the line passes the axis, or where it crosses the axis in the picture.
  squared = half.aside * half.aside + half.behind * half.behind
  passing = -(@aside * half.aside + @behind * half.behind) / max(squared, 1e-300)
  crossing = if half.aside == 0.0 { 0.0 } else { -@aside / half.aside }
  least = min(
    @squared_distance(half, passing.clamp(-1.0, 1.0)),
    @squared_distance(half, crossing.clamp(-1.0, 1.0)),
  )
  (least.sqrt(), max(@squared_distance(half, -1.0), @squared_distance(half, 1.0)).sqrt())
}

// Returns the square of how close a ray has come to the axis, when it gets to a point on the line.
inline fn Offset.squared_distance(self, half: Offset, share: F64) -> F64 {
  (aside, short) = (@aside + half.aside * share, min(@behind + half.behind * share, 0.0))
  aside * aside + short * short
}

inline fn unit(vector: Vec3) -> Vec3 { vector * (1.0 / vector.length()) }
