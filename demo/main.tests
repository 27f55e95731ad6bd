import codec
import shading { rgb }
import vectors { vec3 }

test "cables show in each part of the flight, and leave the background's far corner alone" {
  camera = bridge.flyover(each(0.0, 0.5, 1.0), 64, 36)
  before = bridge.render_background(camera)
  var colors = copy before.colors
  cables.draw(edit colors, before.depths, camera, bridge.rigging(40.0), bridge.light)
  expect colors != before.colors
  expect colors[63] == before.colors[63]
}

// Returns how much redder than green a point of the bridge is in the fog, through a long lens.
fn redness_in_fog(point: cables.Vec3) -> F32 {
  camera = cables.Camera(bridge.flyover(0.2, 1, 1).eye, point, 1, 1, field_of_view: 0.1)
  color = bridge.render(camera, bridge.rigging(40.0), bridge.fog)[0]
  color.r - color.g
}

test "a tower and its main cable both rise out of the fog" {
  expect redness_in_fog(vec3(-400.0, 140.0, 14.0)) > 0.2
  expect redness_in_fog(vec3(-400.0, 20.0, 14.0)).abs() < 0.03

  // These are near the cable's top, and at its lowest.
  expect redness_in_fog(vec3(-360.0, 149.1, 14.0)) > 0.1
  expect redness_in_fog(vec3(0.0, 60.0, 14.0)).abs() < 0.03
}

test "a picture of one orange pixel is a PNG file" {
  expect codec.hex(png_file.encode([rgb(2.0, 0.2159, -1.0)], 1))
    == "89504e470d0a1a0a0000000d4948445200000001000000010802000000907753de"
      + "0000000f494441547801010400fbff00ff800004010180e3c24ac30000000049454e44ae426082"
}
