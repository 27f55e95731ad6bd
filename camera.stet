// A pinhole camera, and the picture that it takes.
//
// The scene is right-handed. In the camera's own space, x points right, y down and z ahead, so a
// point's z is its depth. Pixel (0, 0) is at the top left, and its center is at (0.5, 0.5).

import vectors { vec3 }

pub type Vec3 = vectors.Vec3<F64>

// Pixels are worked out in F32. These limits keep the squares of lengths within its range, and its
// rounding to a small part of a pixel.
pub const max_length = 1e12
const min_near = 1e-6
const min_field_of_view = 0.1
const max_field_of_view = 179.0
pub const max_side = 65_536

// The first allows for a few dozen roundings of an F64. The second keeps a target that's all but at
// the eye from putting the whole picture in doubt.
const ray_rounding = 1e-14
const max_ray_rounding = 1e-6

pub type Side = Int where 1 <= it <= max_side

pub type Camera {
  pub readonly eye: Vec3,
  pub readonly width: Side,
  pub readonly height: Side,
  pub readonly near: F64,
  // In pixels: something of size 1 at depth 1 is this many pixels across.
  pub readonly focal_length: F64,
  target_distance: F64,
  right: Vec3,
  down: Vec3,
  ahead: Vec3,
}
  claim min_near <= @near <= max_length

pub table CameraError | message: Str {
  position            | "the eye and the target must have coordinates within 1e12 of zero"
  direction           | "the target must be apart from the eye, and up can't be along the view"
  size                | "the picture's width and height must be from 1 to 65,536 pixels"
  field_of_view       | "the view must be at least 0.1 degrees high, and at most 179 high or wide"
  near                | "near must be from 1e-6 to 1e12"
}

CameraError is Shown {
  fn text(self) -> Text { @message }
}

// Where a point appears in the picture, in pixels, and its depth.
pub data Projection { x: F64, y: F64, depth: F64 }

// Makes a camera at `eye` that looks at `target`. `field_of_view` is the angle from the picture's
// top to its bottom, in degrees. Nothing is drawn at a depth under `near`.
pub fn Camera.new(
  eye: Vec3,
  target: Vec3,
  width: Int,
  height: Int,
  field_of_view: F64 = 45.0,
  up: Vec3 = vec3(0.0, 1.0, 0.0),
  near: F64 = 0.1,
) -> Camera fails CameraError {
  if not is_in_range(eye) or not is_in_range(target) { fail :position }
  if not (1 <= width <= max_side and 1 <= height <= max_side) { fail :size }
  if not (min_near <= near <= max_length) { fail :near }
  if not (min_field_of_view <= field_of_view <= max_field_of_view) { fail :field_of_view }

  focal_length = F64(height) / 2.0 / (field_of_view / 2.0).to_radians().tan()
  widest = F64(width) / 2.0 / (max_field_of_view / 2.0).to_radians().tan()
  if focal_length < widest { fail :field_of_view }

  ahead = (target - eye).normalize() else fail :direction
  sideways = ahead.cross(up.normalize() else fail :direction)

  // With less than this, rounding would decide which way the picture is turned.
  if sideways.length() < 1e-9 { fail :direction }
  right = sideways / sideways.length()
  (target_distance, down) = ((target - eye).dot(ahead), ahead.cross(right))
  Camera { eye, width, height, near, focal_length, target_distance, right, down, ahead }
}

// Returns where a point of the scene appears, which may be outside the picture, or none if its
// depth is under `near`.
pub fn Camera.project(self, point: Vec3) -> Projection? {
  seen = @point_to_view(point)
  if not (seen.z >= @near) { return none }
  Projection {
    x: F64(@width) / 2.0 + seen.x / seen.z * @focal_length,
    y: F64(@height) / 2.0 + seen.y / seen.z * @focal_length,
    depth: seen.z,
  }
}

// Returns the direction of the ray through a place in the picture. It's scaled so that
// `eye + ray * depth` is the point at that depth.
pub fn Camera.ray(self, x: F64, y: F64) -> Vec3 {
  across = @right * (x - F64(@width) / 2.0) + @down * (y - F64(@height) / 2.0)
  @ahead + across / @focal_length
}

// Returns the angle by which rounding may have tilted a ray toward a unit vector. Far from the
// origin, most of it comes from the coordinates of the eye and the target.
internal fn Camera.rounding_toward(self, direction: Vec3) -> F64 {
  min(ray_rounding * (1.0 + @eye.abs().dot(direction.abs()) / @target_distance), max_ray_rounding)
}

// Converts a point of the scene to the camera's space.
pub fn Camera.point_to_view(self, point: Vec3) -> Vec3 { @direction_to_view(point - @eye) }

// Converts a direction in the scene to the camera's space.
pub fn Camera.direction_to_view(self, direction: Vec3) -> Vec3 {
  vec3(direction.dot(@right), direction.dot(@down), direction.dot(@ahead))
}

// This is false for a NaN too.
pub fn is_in_range(point: Vec3) -> Bool {
  point.x.abs() <= max_length and point.y.abs() <= max_length and point.z.abs() <= max_length
}
