// What the tests share. It isn't a .tests file, so that the scripts in test/ can import it too.

import cables { Cable, Camera, Haze, Light, Vec3 }
import random
import shading { Rgb, black, white }
import vectors { vec3 }

pub const origin: Vec3 = vec3(0.0, 0.0, 0.0)
pub const ahead: Vec3 = vec3(0.0, 0.0, -1.0)
pub const down: Vec3 = vec3(0.0, -1.0, 0.0)

// This leaves a cable its own color.
pub const flat_light = Light { sun: black, ambient: white }

// The demo's main cable, in white and moved to where z is 0.
pub const main_cable = Cable {
  start: vec3(-400.0, 170.0, 0.0),
  end: vec3(400.0, 170.0, 0.0),
  sag: 110.0,
  diameter: 1.0,
  color: white,
}

pub const lowest_point: Vec3 = vec3(0.0, 60.0, 0.0)

// Returns a camera whose pixels are about the size of the demo's.
pub fn long_view(eye: Vec3, target: Vec3 = lowest_point) -> Camera {
  Camera(eye, target, 320, 180, 9.0)
}

// The worked examples have a square picture with this side. `middle` is the index of its middle.
pub const side = 101
pub const middle = 50 * side + 50

pub fn square_view(target: Vec3 = ahead, degrees: F64 = 10.0, eye: Vec3 = origin) -> Camera {
  Camera(eye, target, side, side, degrees) catch _ { panic("it's valid") }
}

// It crosses nearly all of the square view, through its middle.
pub const bar = Cable {
  start: vec3(-80.0, 0.0, -1000.0),
  end: vec3(80.0, 0.0, -1000.0),
  sag: 0.0,
  diameter: 10.0,
  color: white,
}

// Returns the field of view in which a pixel is 1 unit across at a depth of `focal_length`.
pub fn field_of_view(height: Int, focal_length: F64) -> F64 {
  (2.0 * (F64(height) / 2.0 / focal_length).atan()).to_degrees()
}

// Returns a camera at the origin that looks ahead, with that field of view.
pub fn level_view(width: Int, height: Int, focal_length: F64, near: F64 = 0.1) -> Camera {
  degrees = field_of_view(height, focal_length)
  Camera(origin, ahead, width, height, degrees, near: near) catch _ { panic("it's valid") }
}

// Returns a list that has the value for each of a camera's pixels.
pub fn filled<T: Plain>(camera: Camera, value: T) -> List<T> {
  List.filled(camera.width * camera.height, value)
}

pub fn sky(camera: Camera) -> List<F32> { filled(camera, F32.infinity()) }

// Returns a picture of the cables. Unless it's told otherwise, they're in flat light and clear air,
// over a background that's black and infinitely deep.
pub fn drawn(
  all: [Cable],
  camera: Camera,
  light: Light = flat_light,
  haze: Haze = Haze.clear(),
  depths: [F32]? = none,
  background: [Rgb]? = none,
  sagging: Vec3 = down,
) -> List<Rgb> {
  (blank, open) = (filled(camera, black), sky(camera))
  var colors = copy (background else blank)
  cables.draw(edit colors, depths else open, camera, all, light, sagging, haze)
  colors
}

// Returns where a point of a scene whose y is up would be if its z were.
pub fn with_z_up(point: Vec3) -> Vec3 { vec3(point.x, -point.z, point.y) }

pub fn any_point(edit rng: random.Rng, scale: F64) -> Vec3 {
  vec3(rng.normal(), rng.normal(), rng.normal()) * scale
}

pub fn is_near(a: Rgb, b: Rgb, tolerance: F32 = 0.002) -> Bool {
  [a.r - b.r, a.g - b.g, a.b - b.b].all(difference => difference.abs() <= tolerance)
}

pub fn bits(color: Rgb) -> [u32; 3] { [color.r.bits(), color.g.bits(), color.b.bits()] }

pub fn column_sum(colors: [Rgb], column: Int, width: Int = side) -> Rgb {
  var total = black
  for row in colors.chunks(width) { total += row[column] }
  total
}

// Returns the most that any pixel's red changes from one frame to the next. The frames are numbered
// from 0 to `steps`.
pub fn largest_step<E>(steps: Int, frame: fn(F64) -> List<Rgb> fails E) -> F32 fails E {
  var before = frame(0.0), largest: F32 = 0.0
  if before.all(color => color == black) { panic("the cable is missing") }
  for step in 1..=steps {
    after = frame(F64(step))
    for pixel, color in after { largest = max(largest, (color.r - before[pixel].r).abs()) }
    before = after
  }

  largest
}
