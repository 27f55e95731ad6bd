// Which of two cables is in front, in a pixel where they touch or nearly do.
//
// A layer's depth is that of one point, at or beside the pixel's center. A wire can be a pixel away
// from that, where the cable that it lies on is higher or lower by far more than the wire is thick.
// So their depths can be in the wrong order, and this looks along the rays through the wire itself.

import ./body { Body, Tangent, fade_factor, least_sine, spill }
import ./camera { Vec3 }
import ./coverage { ribbon_width }
import ./layer { Layer }
import ./run { Spot }

// Two cables cross if the sine of their angle is over this, which is 15 degrees.
const least_crossing = 0.26

// A wire is tested at this many points across its part of a pixel.
const point_count = 4

// A point as the eye sees it in a tube's cross section: how far it is to one side of the axis, and
// how far behind that.
data Offset { aside: F64, behind: F64 }

// The unit vectors that measure an Offset.
data Section { side: Vec3, back: Vec3 }

// The share of a wire's width that's hidden, where it's the most and the least so around a pixel.
// The host is taken as endless, so `trust` in what it hides falls to 0 at its round end.
data Hiding { most: F64, least: F64, trust: F64 }

// Returns the share of what two layers both cover in which the deeper is really in front. If either
// cable is end on or has no length, this may be NaN, and their order should be left as it is.
pub inline fn overturned(nearer: Layer, deeper: Layer, spot: Spot) -> F64 {
  (one, other) = (nearer.body, deeper.body)
  if one.is_tight or other.is_tight { return 0.0 }

  // fold.stet deals with a cable that meets itself. Twins are left in the order they're listed in.
  if one.radius == other.radius
      and (one.parabola == other.parabola or nearer.depth == deeper.depth) {
    return 0.0
  }

  // A cable that's set deep into another, as a hanger is, doesn't lie on it. A bridge has thousands
  // of these pixels, so they mustn't need rays.
  normal = one.axis.cross(other.axis)
  (sine, core) = (normal.length(), max(one.radius, other.radius) / 2.0)
  if sine > least_crossing and (one.start - other.start).dot(normal).abs() < core * sine {
    return 0.0
  }

  // It fades out, so that nothing jumps as two cables part.
  most_disorder = one.thickness + other.thickness + (one.slope + other.slope) * F32(sine)
  closeness = min(fade_factor - (deeper.depth - nearer.depth) / most_disorder, 1.0)
  if closeness > 0.0 { F64(closeness) * overturned_by_rays(nearer, deeper, spot) } else { 0.0 }
}

// One of the two is taken as a wire, which the other, its host, may hide.
fn overturned_by_rays(nearer: Layer, deeper: Layer, spot: Spot) -> F64 {
  claim never panics

  ray = nearer.body.grid.through(F64(spot.column), F64(spot.row))
  on_nearer = nearer.body.closest_to(ray * F64(nearer.depth))
  on_deeper = deeper.body.closest_to(ray * F64(deeper.depth))
  is_wire_deeper = is_wire(deeper.body, on_deeper, nearer.body, on_nearer, ray)
  (wire, on_wire, host, on_host) = if is_wire_deeper {
    (deeper, on_deeper, nearer, on_nearer)
  } else {
    (nearer, on_nearer, deeper, on_deeper)
  }

  hiding = hiding_of(wire.body, on_wire, host.body, on_host, ray)
  surely_in_front = 1.0 - min(hiding.most / F64(host.coverage), 1.0)
  surely_behind = min(hiding.least / F64(host.coverage), 1.0)

  // The rest enters its host here, or crosses behind it.
  in_doubt = (1.0 - surely_in_front - surely_behind) * tie_share(wire, host)
  if is_wire_deeper { return surely_in_front + in_doubt * hiding.trust }
  (surely_behind + in_doubt) * hiding.trust
}

// The thinner is the wire. Of two that are alike, it's the one on the eye's side of the other.
inline fn is_wire(body: Body, on_it: Tangent, other: Body, on_other: Tangent, ray: Vec3) -> Bool {
  if body.radius != other.radius { return body.radius < other.radius }
  way_between(on_other, on_it).dot(ray) < 0.0
}

// What's in doubt of a wire stays where its depth puts it. But so that a pixel doesn't jump as the
// two depths cross, half of it is overturned when they're the same. Returns that share, which falls
// to 0 as they part by the wire's radius or a quarter of a pixel, whichever is less.
inline fn tie_share(wire: Layer, host: Layer) -> F64 {
  quarter_pixel = F64(wire.depth) * wire.body.grid.pixel_size / 4.0
  radius_along_ray = F64(wire.body.thickness) / 2.0
  apart = radius_along_ray * min(quarter_pixel / wire.body.radius, 1.0)
  max(1.0 - F64((wire.depth - host.depth).abs()) / apart, 0.0) / 2.0
}

// Returns how much a host hides of a wire, from the tangent of each where the pixel sees it.
fn hiding_of(wire: Body, on_wire: Tangent, host: Body, seen: Tangent, through: Vec3) -> Hiding {
  ray = unit(through)
  pixel = on_wire.point.z.abs() * wire.grid.pixel_size

  // A curved host is taken as its tangent at the place that's most in the wire's way.
  on_host = host.tangent_at(seen.in_the_way(on_wire.point, ray))
  section = Section(on_host, ray)

  // This is the wire's length on each side of the pixel that could touch it.
  way = unit(on_wire.velocity)
  length = spill * pixel / max(way.cross(ray).length(), least_sine)
  along = section.offset(way * length)

  // These are the pixel's two sides, from -1 to 1 across the wire as it's drawn.
  own = Section(on_wire, ray)
  half_width = max(wire.radius, pixel * F64(ribbon_width) / 2.0)
  limit = half_width + 0.4 * pixel  // A pixel that's touched only at a corner still has some.
  middle = (-on_wire.point.dot(own.side)).clamp(-limit, limit)
  low = max((middle - 0.5 * pixel) / half_width, -1.0)
  step = (min((middle + 0.5 * pixel) / half_width, 1.0) - low) / F64(point_count)

  to_end = min(on_host.at - host.first, host.last - on_host.at) * on_host.velocity.length()
  trust = (to_end / (length + wire.radius)).clamp(0.0, 1.0)
  var hiding = Hiding { most: 0.0, least: 0.0, trust }
  for number in 0..point_count {
    across = low + step * (F64(number) + 0.5)
    outward = own.side * across - own.back * (1.0 - across * across).sqrt()
    surface = on_wire.point + outward * wire.radius
    (least, most) = section.offset(surface - on_host.point).distances_along(along)

    // A point that touches the host is hidden. It comes into view over half of the way to the next.
    per_clearance = 2.0 / (step * wire.radius)
    hiding.most += (1.0 - (least - host.radius) * per_clearance).clamp(0.0, 1.0) / F64(point_count)
    hiding.least += (1.0 - (most - host.radius) * per_clearance).clamp(0.0, 1.0) / F64(point_count)
  }

  hiding
}

// Returns which way another curve's tangent is from one's, where they're closest.
inline fn way_between(one: Tangent, other: Tangent) -> Vec3 {
  (between, normal) = (other.point - one.point, unit(one.velocity).cross(unit(other.velocity)))
  if normal.length() > least_crossing { return normal * between.dot(normal) }
  one.square_part(between) + other.square_part(between)
}

inline fn Section.new(tangent: Tangent, ray: Vec3) -> Section {
  side = unit(ray.cross(tangent.velocity))
  Section { side, back: unit(tangent.velocity).cross(side) }
}

inline fn Section.offset(self, vector: Vec3) -> Offset {
  Offset { aside: vector.dot(@side), behind: vector.dot(@back) }
}

// Returns the least and the greatest distance of the points up to `half` each way from this one.
inline fn Offset.distances_along(self, half: Offset) -> (F64, F64) {
  // The least is where the line passes the axis, or where it crosses the axis in the picture.
  squared = half.aside * half.aside + half.behind * half.behind
  passing = -(@aside * half.aside + @behind * half.behind) / max(squared, 1e-300)
  crossing = if half.aside == 0.0 { 0.0 } else { -@aside / half.aside }
  least = min(
    @squared_distance(half, passing.clamp(-1.0, 1.0)),
    @squared_distance(half, crossing.clamp(-1.0, 1.0)),
  )
  (least.sqrt(), max(@squared_distance(half, -1.0), @squared_distance(half, 1.0)).sqrt())
}

// Returns the square of how close a ray has come to the axis, when it gets to a point on the line.
inline fn Offset.squared_distance(self, half: Offset, share: F64) -> F64 {
  (aside, short) = (@aside + half.aside * share, min(@behind + half.behind * share, 0.0))
  aside * aside + short * short
}

inline fn unit(vector: Vec3) -> Vec3 { vector * (1.0 / vector.length()) }
