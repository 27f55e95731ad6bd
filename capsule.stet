// How a ray from the eye meets a capsule, which is all the points within a radius of a straight
// line between two ends. It's all in the camera's space.

import vectors { vec3 }
import ./coverage { larger, smaller }

pub type Vec3 = vectors.Vec3<F32>

// A ray is taken to be at least this angle from an axis, so that the two always span a plane.
pub const least_angle: F32 = 1e-7

// Below this, a length's square is lost in F32.
pub const least_length: F32 = 1e-18

// `axis` is a unit vector.
pub data Capsule { start: Vec3, axis: Vec3, length: F32, radius: F32 }

// How a ray goes by the endless line that a capsule's axis is part of.
pub data Approach {
  ray: Vec3,     // A unit vector.
  closest: F32,  // How far along the line the ray comes closest.
  normal: Vec3,  // The unit vector at right angles to both.
  gap: F32,      // How close it comes there.
  slant: F32,    // How far the ray moves along the line for each unit that it moves across it.
}

// Part of the endless line, as distances along it from the capsule's start.
pub data Stretch { from: F32, to: F32 }

// A point on a capsule's surface: the nearest point of the axis, and the direction out from there.
pub data Hit { center: Vec3, normal: Vec3 }

// `through` is any point on the ray.
pub inline fn Capsule.approach(self, through: Vec3) -> Approach {
  ray = through * (1.0 / through.length())
  crossed = ray.cross(@axis)
  is_parallel = crossed.length_squared() < least_angle * least_angle
  sideways = vec3(
    if is_parallel { 0.0 } else { crossed.x },
    if is_parallel { ray.z * least_angle } else { crossed.y },
    if is_parallel { -ray.y * least_angle } else { crossed.z },
  )

  per_sine = 1.0 / sideways.length()
  normal = sideways * per_sine
  Approach {
    ray,
    closest: -ray.cross(@start).dot(normal) * per_sine,
    normal,
    gap: @start.dot(normal).abs(),
    slant: ray.dot(@axis) * per_sine,
  }
}

// Returns the point of the axis that a ray comes closest to.
pub inline fn Capsule.closest_point(self, approach: Approach) -> Vec3 {
  @point_at(approach.closest, @whole())
}

// Finds where a ray enters the capsule. If it misses, this is the point of the surface that's
// closest to it. A point on the ray wouldn't do, since that can be in front of a wall that the
// whole cable is behind.
pub inline fn Capsule.hit(self, approach: Approach) -> Hit { @hit_as(approach, @radius, @whole()) }

// Finds the same as if the capsule had another radius and stretch.
pub inline fn Capsule.hit_as(self, approach: Approach, radius: F32, stretch: Stretch) -> Hit {
  Approach { ray, closest, gap, slant, .. } = approach

  // The capsule is a row of balls, and this is the center of the one that the ray meets first.
  center = @point_at(closest - half_chord(radius, gap * gap) * slant, stretch)
  aside = ray.cross(center)
  outward = ray.cross(aside) - ray * half_chord(radius, aside.length_squared())

  // This is outward's length, but the processor needn't wait for outward to start on it.
  length = larger(aside.length(), larger(radius, least_length))
  Hit { center, normal: outward * (1.0 / length) }
}

pub inline fn Capsule.depth_of(self, hit: Hit) -> F32 { hit.center.z + hit.normal.z * @radius }

// Compares the depths of their middles.
pub inline fn Capsule.is_nearer_than(self, other: Capsule) -> Bool {
  @start.z + @axis.z * @length * 0.5 < other.start.z + other.axis.z * other.length * 0.5
}

pub inline fn Capsule.contains(self, point: Vec3) -> Bool {
  @gap_squared(point) < @radius * @radius
}

// Returns the square of a point's distance from the axis.
pub inline fn Capsule.gap_squared(self, point: Vec3) -> F32 {
  (point - @point_at((point - @start).dot(@axis), @whole())).length_squared()
}

// Returns the point that's `along` the axis, or the end of the stretch that it lies beyond.
pub inline fn Capsule.point_at(self, along: F32, stretch: Stretch) -> Vec3 {
  @start + @axis * stretch.nearest_to(along)
}

pub inline fn Capsule.whole(self) -> Stretch { Stretch { from: 0.0, to: @length } }

pub inline fn Stretch.nearest_to(self, along: F32) -> F32 { smaller(larger(along, @from), @to) }

// Returns half the length that a line has inside a circle, or 0 if it misses.
pub inline fn half_chord(radius: F32, gap_squared: F32) -> F32 {
  larger(radius * radius - gap_squared, 0.0).sqrt()
}
