// Flies the camera in tiny steps, and checks that no pixel jumps. The main cable is seen along its
// length, as it is on the approach to a bridge.

import cables { Camera, Haze, HazeLayer, Light }
import random
import shading { black }
import vectors { vec3 }
import ./support { drawn, field_of_view, flat_light, largest_step, long_view, main_cable }
import ./tracer { any_direction }

const focal_length = 1144.0

test "a near cable's shaded underside doesn't flash on its outline" {
  camera = long_view(vec3(-60.0, each(61.0, 61.00001, 61.00002), 0.0))
  colors = drawn([main_cable], camera, Light {})
  for (column, light) in [(157, 0.17), (158, 0.20), (161, 0.21), (162, 0.18)] {
    expect F64(colors[105 * 320 + column].r).is_near(light, 0.03)
  }
}

test "a distant cable's bend doesn't flash" {
  lights = [60.66, 60.67, 60.68].map(y => {
    camera = long_view(vec3(-2400.0, 60.0, 14.0), vec3(0.0, y, 0.0))
    drawn([main_cable], camera, Light {})[90 * 320 + 159].r
  })

  expect lights[0] > 0.05 and lights.all(one => lights.all(other => one.is_near(other, 0.005)))
}

// Returns the largest step as a small view of the cable's bend slides by 0.005 of a pixel a frame.
// The cable is `width` pixels wide there, the eye is in its plane or beside it, and the view is
// rolled by any angle.
fn largest_step_in_bend(edit rng: random.Rng, width: F64, density: F64 = 0.0) -> F32 {
  distance = focal_length / width
  aside = if rng.chance(0.3) { 0.0 } else { rng.float() * distance * 0.015 }
  eye = vec3(-distance, 59.5, aside)
  slide = any_direction(edit rng).cross(vec3(1.0, 0.0, 0.0)).normalize_or_zero() / width
  target = vec3(0.0, 59.5, 0.0) + any_direction(edit rng) / width
  light = if rng.chance(0.3) { flat_light } else { Light { to_sun: any_direction(edit rng) } }
  haze = Haze {
    layers: [HazeLayer { density }],
    color: :uniform(black),
    start: max(distance - 200.0, 0.0),
  }

  up = vec3(0.0, rng.normal(), rng.normal())
  degrees = field_of_view(20, focal_length)
  largest_step(30, step => {
    camera = Camera(eye, target + slide * (step * 0.005), 20, 20, degrees, up)
    drawn([main_cable], camera, light, haze)
  })
}

test "a ribbon's bend changes smoothly, from any place in line with it and in any light" (
  seed: u32,
) {
  var rng = random.new(seed)
  width = 0.2 + rng.float() * 0.3
  expect largest_step_in_bend(edit rng, width, density: each(0.0, 0.003)) <= 0.04
}

fn expect_smooth_tube(seed: Int) {
  // Dividing the curve differently can move an edge by a sixteenth of a pixel.
  var rng = random.new(seed)
  width = 0.5 * 60.0.pow(rng.float())
  expect largest_step_in_bend(edit rng, width, density: each(0.0, 0.003)) <= 0.07
}

test "a tube's bend changes smoothly at any width, even as it becomes a ribbon" (seed: u32) {
  expect_smooth_tube(seed)
}

test "a tube's bend changes smoothly as its edge crosses a row of rays" {
  expect_smooth_tube(each(2454289657, 25635))
}
