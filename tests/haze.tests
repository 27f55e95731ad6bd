// Worked examples of haze. Unless one says otherwise, the picture is black and infinitely deep, the
// eye is at the origin and looks along -z, and the haze is white.

import cables { Camera, Haze, HazeLayer, Vec3, haze_background }
import shading { Rgb, black, gray, rgb, white }
import vectors { vec3 }

const side = 101
const middle = 50 * side + 50
const origin: Vec3 = vec3(0.0, 0.0, 0.0)
const ahead: Vec3 = vec3(0.0, 0.0, -1.0)
const thin_air = HazeLayer { density: 0.001 }
const bank = HazeLayer { density: 0.002, level: 0.0, falloff: 0.01 }

fn view(target: Vec3 = ahead, degrees: F64 = 10.0, eye: Vec3 = origin) -> Camera {
  Camera(eye, target, side, side, degrees) catch _ { panic("it's valid") }
}

fn plain(color: Rgb = black) -> List<Rgb> { List.filled(side * side, color) }

fn all_at(depth: F32 = F32.infinity()) -> List<F32> { List.filled(side * side, depth) }

fn white_haze(take layers: List<HazeLayer>, start: F64 = 0.0) -> Haze {
  Haze { layers, color: :uniform(white), start }
}

fn hazed(haze: Haze, camera: Camera, depths: [F32] = all_at()) -> List<Rgb> {
  var colors = plain()
  haze_background(edit colors, depths, camera, haze)
  colors
}

fn is_near(a: Rgb, b: Rgb, tolerance: F32 = 0.002) -> Bool {
  [a.r - b.r, a.g - b.g, a.b - b.b].all(difference => difference.abs() <= tolerance)
}

fn bits(color: Rgb) -> [u32; 3] { [color.r.bits(), color.g.bits(), color.b.bits()] }

test "a wall is hazed by its distance along each ray" {
  colors = hazed(white_haze([thin_air]), view(degrees: 90.0), all_at(1000.0))
  expect is_near(colors[middle], gray(0.632)) and is_near(colors[0], gray(0.821))
}

test "an even haze hides the sky" {
  expect hazed(white_haze([thin_air]), view(vec3(0.0, 9.0, -1.0))) == plain(white)
}

test "a fog bank leaves some of the sky overhead, and none from the horizon down" {
  upward = vec3(0.0, 30.0.to_radians().tan(), -1.0)
  expect is_near(hazed(white_haze([bank]), view(upward))[middle], gray(0.330))
  expect hazed(white_haze([bank]), view())[50 * side..].all(color => color == white)
}

test "a background whose z is up gets the same haze" {
  z_up = Camera(vec3(0.0, 0.0, 70.0), vec3(0.0, 2.0, 71.0), side, side, 10.0, vec3(0.0, 0.0, 1.0))
  var colors = plain()
  haze_background(edit colors, all_at(), z_up, white_haze([bank]), down: vec3(0.0, 0.0, -9.8))
  y_up = view(vec3(0.0, 71.0, -2.0), eye: vec3(0.0, 70.0, 0.0))
  for pixel, color in hazed(white_haze([bank]), y_up) { expect is_near(color, colors[pixel], 1e-6) }
}

test "a depth that's NaN, zero or negative leaves its pixel as it was" {
  background = rgb(0.1, -0.0, 7.0)
  var colors = plain(background), depths = all_at()
  depths[middle] = each(F32.nan(), 0.0, -5.0, -F32.infinity())
  haze_background(edit colors, depths, view(), white_haze([thin_air]))
  expect bits(colors[middle]) == bits(background) and colors[middle + 1] == white
}

test "hazing a background is refused for a wrong size or way down, and changes nothing" {
  (haze, sky) = (white_haze([thin_air]), all_at())
  var colors = plain()
  expect haze_background(edit colors, sky[1..], view(), haze) fails :picture_size
  expect haze_background(edit colors[1..], sky[1..], view(), haze) fails :picture_size
  expect haze_background(edit colors, sky, view(), haze, origin) fails :down
  expect haze_background(edit colors, sky, view(), haze, ahead / 0.0) fails :down
  expect colors == plain()
}

test "a bad haze is refused, and changes nothing" {
  too_few = List.filled(10_200, white)
  (haze, fault) = each(
    (white_haze([HazeLayer { density: -1.0 }]), cables.HazeFault.density(0)),
    (white_haze([thin_air], F64.nan()), cables.HazeFault.start),
    (Haze { layers: [thin_air], color: :per_pixel(too_few) }, cables.HazeFault.color_count),
  )

  var colors = plain()
  expect haze_background(edit colors, all_at(), view(), haze) fails :haze(found) and found == fault
  expect colors == plain()
}

expect "{cables.DrawError.haze(:falloff(2))}"
  == "the haze can't be used: the falloff of layer 2 must be from 0 to 1e12"
