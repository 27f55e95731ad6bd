// A white wire on, beside and inside a black cable, in flat light. So all of the light in a picture
// is the wire's.

import cables { Cable, Camera, Light, Vec3 }
import shading { Rgb, black, white }
import vectors { vec3 }

const main_cable = Cable {
  start: vec3(-400.0, 170.0, 0.0),
  end: vec3(400.0, 170.0, 0.0),
  sag: 110.0,
  diameter: 1.0,
  color: black,
}

fn drawn(camera: Camera, all: [Cable]) -> List<Rgb> {
  var colors = List.filled(camera.width * camera.height, black)
  flat = Light { sun: black, ambient: white }
  cables.draw(edit colors, List.filled(colors.size, F32.infinity()), camera, all, flat)
  colors
}

// Returns each column's light, with the wire moved from the main cable's axis, in either order.
fn columns(eye: Vec3, offset: Vec3) -> List<F32> {
  (start, end) = (main_cable.start + offset, main_cable.end + offset)
  wire = Cable { ..main_cable, start, end, diameter: 0.04, color: white }
  camera = Camera(eye, vec3(0.0, 60.0, 0.0), 320, 180, 9.0)
  var sums = List.filled(320, F32(0.0))
  for pixel, color in drawn(camera, each([main_cable, wire], [wire, main_cable])) {
    sums[pixel % 320] += color.r
  }

  sums
}

test "a wire that rests on a cable is as strong as it is alone" {
  expect columns(vec3(0.0, 260.0, 200.0), vec3(0.0, 0.52, 0.0))
    .all(sum => sum.is_near(0.162, 0.0162))
}

test "so is one that's a little clear of it" {
  expect columns(vec3(0.0, 660.0, 600.0), vec3(0.0, 0.7, 0.0))
    .all(sum => sum.is_near(0.054, 0.0054))
}

test "so is one that's straight in front of it" {
  expect columns(vec3(0.0, 260.0, 200.0), vec3(0.0, 0.4, 0.4)).all(sum => sum.is_near(0.162, 0.002))
}

test "a wire that's behind a cable, or on its axis, is hidden" {
  offset = each(vec3(0.0, -0.4, -0.4), Vec3.zero())
  expect columns(vec3(0.0, 260.0, 200.0), offset).all(sum => sum == 0.0)
}
