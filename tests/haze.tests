// Worked examples of haze. Unless one says otherwise, the picture is black and infinitely deep, the
// eye is at the origin and looks along -z, cables are black and the haze is white.

import cables { Cable, Camera, Haze, HazeLayer, Vec3, draw, haze_background }
import random
import shading { Rgb, black, gray, rgb, white }
import vectors { vec3 }
import ./support {
  ahead, bits, column_sum, drawn, filled, is_near, middle, origin, side, sky, square_view,
  with_z_up,
}
import ./tracer { any_direction }

const view = square_view()
const thin_air = HazeLayer { density: 0.001 }
const bank = HazeLayer { density: 0.002, level: 0.0, falloff: 0.01 }

fn plain(color: Rgb = black) -> List<Rgb> { filled(view, color) }

fn all_at(depth: F32) -> List<F32> { filled(view, depth) }

fn white_haze(take layers: List<HazeLayer>, start: F64 = 0.0) -> Haze {
  Haze { layers, color: :uniform(white), start }
}

fn hazed(haze: Haze, camera: Camera, depths: [F32] = sky(view)) -> List<Rgb> {
  var colors = plain()
  haze_background(edit colors, depths, camera, haze)
  colors
}

fn long_bar(y: F64 = 0.0, z: F64 = -1000.0, diameter: F64 = 10.0, color: Rgb = black) -> Cable {
  Cable { start: vec3(-200.0, y, z), end: vec3(200.0, y, z), sag: 0.0, diameter, color }
}

test "a wall is hazed by its distance along each ray" {
  colors = hazed(white_haze([thin_air]), square_view(degrees: 90.0), all_at(1000.0))
  expect is_near(colors[middle], gray(0.632)) and is_near(colors[0], gray(0.821))
}

test "an even haze hides the sky" {
  expect hazed(white_haze([thin_air]), square_view(vec3(0.0, 9.0, -1.0))) == plain(white)
}

test "a fog bank leaves some of the sky overhead, and none from the horizon down" {
  upward = vec3(0.0, 30.0.to_radians().tan(), -1.0)
  expect is_near(hazed(white_haze([bank]), square_view(upward))[middle], gray(0.330))
  expect hazed(white_haze([bank]), view)[50 * side..].all(color => color == white)
}

test "a background whose z is up gets the same haze" {
  z_up = Camera(vec3(0.0, 0.0, 70.0), vec3(0.0, 2.0, 71.0), side, side, 10.0, vec3(0.0, 0.0, 1.0))
  var colors = plain()
  haze_background(edit colors, sky(view), z_up, white_haze([bank]), down: vec3(0.0, 0.0, -9.8))
  y_up = square_view(vec3(0.0, 71.0, -2.0), eye: vec3(0.0, 70.0, 0.0))
  for pixel, color in hazed(white_haze([bank]), y_up) { expect is_near(color, colors[pixel], 1e-6) }
}

test "a fog bank leaves no dashes along the horizon when down is along no axis" {
  (eye, target, up) = (vec3(300.0, 600.0, 600.0), vec3(2300.0, -400.0, 600.0), vec3(1.0, 2.0, 2.0))
  fog = white_haze([HazeLayer { density: 0.003, level: 10.0, falloff: 0.06 }])
  var colors = plain()
  haze_background(edit colors, sky(view), Camera(eye, target, side, side, up: up), fog, -up)
  expect colors[49 * side..50 * side].all(color => is_near(color, black))
  expect colors[50 * side..52 * side].all(color => is_near(color, white))
}

test "the horizon is in the same row whichever way is down, and wherever the eye is" (seed: u32) {
  // The eye is anywhere from beside the origin to above a globe, and its target is near or far.
  var rng = random.new(seed)
  up = any_direction(edit rng)
  forward = up.cross(any_direction(edit rng))
  eye = any_direction(edit rng) * 1e7.pow(rng.float())
  target = eye + forward * (1e4.pow(rng.float()) / forward.length())
  fog = white_haze([HazeLayer { density: 0.003, level: eye.dot(up) - 890.0, falloff: 0.06 }])
  var colors = List.filled(15 * 3, black)
  camera = Camera(eye, target, 15, 3, 1.0 + rng.float() * 60.0, up)
  haze_background(edit colors, sky(view)[..colors.size], camera, fog, -up)
  for pixel, color in colors {
    expect is_near(color, if pixel < 15 { black } else { white })
  }
}

test "a ray that climbs by more than rounding escapes a fog bank, however slightly it does" {
  eye = vec3(each(0.0, 5e9), 900.0, 0.0)
  fog = white_haze([HazeLayer { density: 0.003, level: 10.0, falloff: 0.06 }])
  expect is_near(hazed(fog, square_view(eye + vec3(0.0, 1e-10, -1.0), eye: eye))[middle], black)
}

test "a depth that's NaN, zero or negative leaves its pixel as it was" {
  background = rgb(0.1, -0.0, 7.0)
  var colors = plain(background), depths = sky(view)
  depths[middle] = each(F32.nan(), 0.0, -5.0, -F32.infinity())
  haze_background(edit colors, depths, view, white_haze([thin_air]))
  expect bits(colors[middle]) == bits(background) and colors[middle + 1] == white
}

test "hazing a background is refused for a wrong size or way down, and changes nothing" {
  (haze, depths) = (white_haze([thin_air]), sky(view))
  var colors = plain()
  expect haze_background(edit colors, depths[1..], view, haze) fails :picture_size
  expect haze_background(edit colors[1..], depths[1..], view, haze) fails :picture_size
  expect haze_background(edit colors, depths, view, haze, origin) fails :down
  expect haze_background(edit colors, depths, view, haze, ahead / 0.0) fails :down
  expect colors == plain()
}

test "a tube is hazed from the start to its surface" {
  (start, expected) = each((0.0, F32(0.630)), (500.0, F32(0.390)), (2000.0, F32(0.0)))
  colors = drawn([long_bar()], view, haze: white_haze([thin_air], start))
  expect is_near(colors[middle], gray(expected)) and colors[0] == black
}

test "a ribbon is hazed as a tube is, and still covers its own width" {
  (ribbon, haze) = (long_bar(diameter: 0.2), white_haze([thin_air]))
  expect column_sum(drawn([ribbon], view, haze: haze), 50).r.is_near(0.073, 0.002)
  over_white = drawn([ribbon], view, haze: haze, background: plain(white))
  expect (F32(side) - column_sum(over_white, 50).r).is_near(0.042, 0.002)
}

test "a cable's haze doesn't change as the camera turns" {
  (start, end) = (vec3(0.0, -500.0, -1000.0), vec3(0.0, 500.0, -1000.0))
  post = Cable { start, end, sag: 0.0, diameter: 100.0, color: black }
  (degrees, column) = each((0.0, 50), (40.0, 8))
  camera = square_view(vec3(degrees.to_radians().tan(), 0.0, -1.0), 90.0)
  colors = drawn([post], camera, haze: white_haze([thin_air]))
  expect is_near(colors[50 * side + column], gray(0.613))
}

// Returns the middle of a picture of a bar, from straight behind or above the origin.
fn bar_from(height: F64, cable: Cable, haze: Haze, is_z_up: Bool) -> Rgb {
  (eye, up) = (turned(vec3(0.0, height, 0.0), is_z_up), turned(vec3(0.0, 1.0, 0.0), is_z_up))
  (start, end) = (turned(cable.start, is_z_up), turned(cable.end, is_z_up))
  camera = Camera(eye, start.mix(end, 0.5), side, side, 10.0, up)
  drawn([Cable { ..cable, start, end }], camera, haze: haze, sagging: -up)[middle]
}

fn turned(point: Vec3, is_z_up: Bool) -> Vec3 {
  if is_z_up { with_z_up(point) } else { point }
}

test "a fog bank thins with height, and layers add, whichever way is up" {
  is_z_up = each(false, true)
  (fog, both) = (white_haze([bank]), white_haze([bank, thin_air]))
  expect is_near(bar_from(100.0, long_bar(y: 100.0), fog, is_z_up), gray(0.519))
  expect is_near(bar_from(300.0, long_bar(z: -400.0), fog, is_z_up), gray(0.264))
  expect is_near(bar_from(300.0, long_bar(z: -400.0), both, is_z_up), gray(0.552))
}

test "each of a pixel's cables is hazed at its own depth, unless it's hidden" {
  red = long_bar(0.0, -500.0, 0.4331, rgb(1.0, 0.0, 0.0))
  blue = long_bar(0.0, -2000.0, 1.7325, rgb(0.0, 0.0, 1.0))
  (both, haze) = (each([red, blue], [blue, red]), white_haze([thin_air]))
  expect is_near(drawn(both, view, haze: haze)[middle], rgb(0.716, 0.413, 0.447))
  one_hidden = drawn(both, view, haze: haze, depths: all_at(1000.0))
  expect is_near(one_hidden[middle], rgb(0.5, 0.197, 0.197))
  expect bits(drawn(both, view, haze: haze, depths: all_at(400.0))[middle]) == bits(black)
}

test "haze grows steadily along a cable that recedes from a tube to a ribbon" {
  (start, end) = (vec3(-8.0, 0.0, -100.0), vec3(160.0, 0.0, -2000.0))
  cable = Cable { start, end, sag: 20.0, diameter: 1.0, color: black }
  in_haze = drawn([cable], view, haze: white_haze([thin_air]))
  clear = drawn([Cable { ..cable, color: white }], view)
  var ratios = List<F32>()
  for column in 0..side {
    covered = column_sum(clear, column).r
    if covered > 0.0 { ratios.push(column_sum(in_haze, column).r / covered) }
  }

  expect ratios.size > 90
  expect ratios[0].is_near(0.1, 0.01) and ratios[ratios.size - 1].is_near(0.86, 0.01)
  for at in 1..ratios.size { expect ratios[at] >= ratios[at - 1] - 0.002 }
}

test "a cable just in front of a wall of its own color is lost against it" {
  haze = white_haze([thin_air, bank])
  var wall = plain(gray(0.3))
  haze_background(edit wall, all_at(1000.0), view, haze)
  cable = long_bar(0.0, -999.0, 0.2, gray(0.3))
  colors = drawn([cable], view, haze: haze, depths: all_at(1000.0), background: wall)
  expect colors != wall
  for pixel, color in colors { expect is_near(color, wall[pixel], 0.001) }
}

test "a cable vanishes into a graded sky that's also the haze's color" {
  graded = List.filled_by(side * side, i => rgb(0.0, 0.0, 1.0).mix(white, F32(i / side) / 100.0))
  haze = Haze { layers: [HazeLayer { density: 1.0 }], color: :per_pixel(graded) }
  for pixel, color in drawn([long_bar()], view, haze: haze, background: graded) {
    expect is_near(color, graded[pixel], 0.00001)
  }
}

test "far under a layer's level a cable is lost, and far above it the cable is clear" {
  (level, expected) = each((1e6, white), (-1e6, black))
  haze = white_haze([HazeLayer { density: 1.0, level, falloff: 1.0 }])
  colors = drawn([long_bar()], view, haze: haze)
  expect colors[middle] == expected
  expect colors.all(color => [color.r, color.g, color.b].all(part => part.is_finite()))
}

test "a bad haze is refused by both calls, and changes nothing" {
  too_few = List.filled(10_200, white)
  (haze, fault) = each(
    (white_haze([HazeLayer { density: -1.0 }]), cables.HazeFault.density(0)),
    (white_haze([thin_air], F64.nan()), cables.HazeFault.start),
    (Haze { layers: [thin_air], color: :per_pixel(too_few) }, cables.HazeFault.color_count),
  )

  var colors = plain()
  expect haze_background(edit colors, sky(view), view, haze) fails :haze(found) and found == fault
  expect draw(edit colors, sky(view), view, [long_bar()], haze: haze) fails :haze(also)
    and also == fault
  expect colors == plain()
}

expect "{cables.DrawError.haze(:falloff(2))}"
  == "the haze can't be used: the falloff of layer 2 must be from 0 to 1e12"
