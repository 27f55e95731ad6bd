// A white wire on, beside and inside a black cable, in flat light. So all of the light in a picture
// is the wire's.

import cables { Cable, Camera, Haze, HazeLayer, Vec3 }
import math { tau }
import random
import shading { Rgb, black, rgb, white }
import vectors { vec3 }
import ./support { column_sum, drawn, long_view, main_cable }
import ./tracer { Lens, any_direction, any_lens }

const dark_cable = Cable { ..main_cable, color: black }

fn wire_at(offset: Vec3, diameter: F64 = 0.04, color: Rgb = white) -> Cable {
  (start, end) = (main_cable.start + offset, main_cable.end + offset)
  Cable { ..main_cable, start, end, diameter, color }
}

// Returns each column's light, with the wire moved from the main cable's axis, in either order.
fn columns(eye: Vec3, offset: Vec3) -> List<F32> {
  wire = wire_at(offset)
  colors = drawn(each([dark_cable, wire], [wire, dark_cable]), long_view(eye))
  List.filled_by(320, column => column_sum(colors, column, 320).r)
}

test "a wire that rests on a cable is as strong as it is alone" {
  expect columns(vec3(0.0, 260.0, 200.0), vec3(0.0, 0.52, 0.0))
    .all(sum => sum.is_near(0.162, 0.0162))
}

test "a wire that's a little clear of a cable is as strong as it is alone" {
  expect columns(vec3(0.0, 660.0, 600.0), vec3(0.0, 0.7, 0.0))
    .all(sum => sum.is_near(0.054, 0.0054))
}

test "a wire that's straight in front of a cable is as strong as it is alone" {
  expect columns(vec3(0.0, 260.0, 200.0), vec3(0.0, 0.4, 0.4)).all(sum => sum.is_near(0.162, 0.002))
}

test "a wire that's behind a cable, or on its axis, is hidden" {
  offset = each(vec3(0.0, -0.4, -0.4), Vec3.zero())
  expect columns(vec3(0.0, 260.0, 200.0), offset).all(sum => sum == 0.0)
}

// A black cable that crosses the view at any slant. `side` is across it in the picture, and `face`
// is out of it toward the eye. A pixel is 1 unit across.
data Host { lens: Lens, cable: Cable, axis: Vec3, side: Vec3, face: Vec3 }

fn any_host(edit rng: random.Rng) -> Host {
  lens = any_lens(edit rng, 20, 20, 5000.0)
  angle = rng.float() * tau
  leaning = lens.right * angle.cos() + lens.up * angle.sin() + lens.ahead * (rng.normal() * 2.0)
  axis = leaning.normalize_or_zero()
  side = axis.cross(lens.ahead).normalize_or_zero()
  (middle, half) = (any_direction(edit rng), leaning * 20.0)
  diameter = 0.3 * 40.0.pow(rng.float())
  cable = Cable { start: middle - half, end: middle + half, sag: 0.0, diameter, color: black }
  Host { lens, cable, axis, side, face: axis.cross(side) }
}

// Returns a wire whose axis is `distance` from the host's. It's at `angle` around from the host's
// face, and is twisted from running along the host by `twist`.
fn Host.wire(self, diameter: F64, distance: F64, angle: F64, twist: F64 = 0.0) -> Cable {
  outward = @face * angle.cos() + @side * angle.sin()
  middle = @cable.start.mix(@cable.end, 0.5) + outward * distance
  way = @axis * twist.cos() + @axis.cross(outward) * twist.sin()
  half = way * ((@cable.end - @cable.start).length() / 2.0)
  Cable { start: middle - half, end: middle + half, sag: 0.0, diameter, color: white }
}

fn Host.drawn_with(self, wire: Cable) -> List<Rgb> {
  // Of two cables that are alike, the first is in front where their depths are exactly the same.
  is_wire_first = wire.diameter == @cable.diameter or each(true, false)
  drawn(if is_wire_first { [wire, @cable] } else { [@cable, wire] }, @lens.camera())
}

fn expect_full_strength(seed: Int) {
  // The wire runs along the host on any side that shows, or across its face at any angle.
  var rng = random.new(seed)
  host = any_host(edit rng)
  diameter = host.cable.diameter * min(1.2 * 0.01.pow(rng.float()), 1.0)
  distance = (host.cable.diameter + diameter) / 2.0 + max(rng.normal() * 0.3, 0.0)
  (angle, twist) = if rng.chance(0.7) {
    (rng.float() * 3.1 - 1.55, 0.0)
  } else {
    (0.0, rng.float() * tau)
  }

  wire = host.wire(diameter, distance, angle, twist)
  colors = host.drawn_with(wire)
  for pixel, alone in drawn([wire], host.lens.camera()) {
    expect F64(colors[pixel].r).is_near(F64(alone.r), 0.05 * min(diameter, 1.0))
  }
}

test "a wire with nothing in front of it keeps its strength, on any cable and from any side" (
  seed: u32,
) {
  expect_full_strength(seed)
}

fn expect_hidden(seed: Int) {
  // The wire is anywhere inside the host or straight behind it, and all but touches its surface.
  var rng = random.new(seed)
  host = any_host(edit rng)
  diameter = host.cable.diameter * 0.9 * 0.01.pow(rng.float())
  room = (host.cable.diameter - diameter) / 2.0 - 0.005
  wire = if rng.chance(0.6) {
    host.wire(diameter, room * min(rng.float() * 1.3, 1.0), rng.float() * tau)
  } else {
    (aside, behind) = (room * (rng.float() * 1.9 - 0.95), rng.float() * host.cable.diameter * 2.0)
    host.wire(diameter, aside.hypot(behind), aside.atan2(-behind))
  }

  // Coverage is blended as opacity, so it only shows in as much of a pixel as the host leaves.
  colors = host.drawn_with(wire)
  covered = drawn([Cable { ..host.cable, color: white }], host.lens.camera())
  for pixel, alone in drawn([wire], host.lens.camera()) {
    expect colors[pixel].r.is_near(
      alone.r * (1.0 - covered[pixel].r),
      F32(0.02 * min(diameter, 1.0)),
    )
  }
}

test "a wire that's inside any cable, or behind it, is hidden wherever that covers" (seed: u32) {
  expect_hidden(seed)
}

fn small_view(eye: Vec3, shift: F64 = 0.0) -> Camera {
  Camera(eye, vec3(0.0, 60.0 + shift, 0.0), 24, 24, 1.2)
}

test "a wire on a sagging cable shows, and one in it doesn't, though it's thinner than the division" (
  seed: u32,
) {
  // The eye is above the cable, at any distance, and up to 70 degrees around toward one end.
  var rng = random.new(seed)
  (around, above) = (rng.float() * 1.2, 0.3 + rng.float())
  way = vec3(around.sin() * above.cos(), above.sin(), around.cos() * above.cos())
  camera = small_view(vec3(0.0, 60.0, 0.0) + way * (100.0 * 20.0.pow(rng.float())))
  covered = drawn([main_cable], camera)
  is_inside = each(false, true)
  wire = wire_at(vec3(0.0, if is_inside { 0.497 } else { 0.503 }, 0.0), 0.004)
  colors = drawn([dark_cable, wire], camera)
  for pixel, alone in drawn([wire], camera) {
    expect colors[pixel].r.is_near(
      alone.r * if is_inside { 1.0 - covered[pixel].r } else { 1.0 },
      1e-4,
    )
  }
}

test "two wires that share a pixel on a cable both show, each in its own haze" {
  camera = small_view(vec3(0.0, 260.0, 200.0), F64(each(0..8)) / 32.0)
  red = wire_at(vec3(0.0, 0.52, 0.04), color: rgb(1.0, 0.0, 0.0))
  blue = wire_at(vec3(0.0, 0.52, -0.04), color: rgb(0.0, 0.0, 1.0))
  haze = Haze { layers: [HazeLayer { density: 0.002 }], color: :uniform(black) }
  colors = drawn(each([dark_cable, red, blue], [blue, dark_cable, red]), camera, haze: haze)
  for pixel, alone in drawn([red, blue], camera, haze: haze) {
    expect colors[pixel].r.is_near(alone.r, 1e-4) and colors[pixel].b.is_near(alone.b, 1e-4)
  }
}

test "a wire fades as it goes behind a cable's rim, and doesn't blink out" {
  // The wire moves around the cable by 0.01 of a pixel in each frame.
  camera = small_view(vec3(0.0, 60.0, 283.0), 0.1)
  frames = List.filled_by(200, step => {
    angle = F64(step) * 0.005
    drawn([dark_cable, wire_at(vec3(0.0, angle.cos(), -angle.sin()) * 0.52)], camera)
  })

  expect frames[0].sum(color => color.r) > 3.5 and frames[199].sum(color => color.r) < 0.5
  for step in 1..200 {
    for pixel, color in frames[step] { expect color.r.is_near(frames[step - 1][pixel].r, 0.015) }
  }
}

test "a wire on a cable that's seen along its length is steady" {
  // Its bend is in view, where a layer's depth mustn't jump from one side to the other.
  eye = each(vec3(-498.0, 110.0, 10.5), vec3(-457.0, 66.0, 6.9), vec3(-438.0, 83.7, 14.9))
  both = [dark_cable, wire_at(vec3(0.0, 0.65, 0.0), 0.26)]
  frames = List.filled_by(200, step => drawn(both, small_view(eye, F64(step) * 0.002)))
  expect frames[0].any(color => color.r > 0.2)
  for step in 1..200 {
    for pixel, color in frames[step] { expect color.r.is_near(frames[step - 1][pixel].r, 0.07) }
  }
}

test "a wire that comes out of a cable's end isn't hidden by it" {
  socket = Cable { ..dark_cable, start: vec3(-9.0, 60.0, 0.0), end: vec3(0.0, 60.0, 0.0), sag: 0.0 }
  wire = Cable { ..socket, end: vec3(9.0, 60.0, 0.0), diameter: 0.04, color: white }
  camera = small_view(vec3(200.0, 60.0, each(60.0, 200.0)))
  colors = drawn([socket, wire], camera)
  for pixel, alone in drawn([wire], camera) {
    if pixel % 24 >= 15 { expect colors[pixel].r.is_near(alone.r, 1e-6) }
  }
}
