// Flies along the main cable in tiny steps, at full size, and checks that no pixel jumps. These
// take too long as plain tests, which aren't optimized. tests/flights.tests has the smaller ones.

import cables { Light, Vec3 }
import vectors { vec3 }
import ../tests/support { drawn, flat_light, largest_step, long_view, lowest_point, main_cable }

// The eye and the target each move by a step in each frame.
data Flight { eye: Vec3, eye_step: Vec3 = Vec3.zero(), target_step: Vec3 = Vec3.zero() }

fn Flight.check(self, limit: F32, light: Light = Light {}) {
  largest = largest_step(300, step => {
    camera = long_view(@eye + @eye_step * step, lowest_point + @target_step * step)
    drawn([main_cable], camera, light)
  })

  Console.print("from {@eye}, the largest step is {largest}")
  if not (largest <= limit) { panic("a pixel jumps") }
}

fn main() {
  for eye in [vec3(-60.0, 61.0, 0.0), vec3(-100.0, 64.0, 0.0)] {
    Flight { eye, eye_step: vec3(0.001, 0.0, 0.0) }.check(0.07)
  }

  // In flat light all of the outline shows, at every slope.
  sideways = Flight { eye: vec3(-198.75, 61.13, 2.62), target_step: vec3(0.0, 0.0, 0.001) }
  sideways.check(0.07, flat_light)

  for eye in [vec3(-2400.0, 60.0, 14.0), vec3(-1800.0, 60.0, 0.0), vec3(-3000.0, 60.0, 28.0)] {
    for light in [Light {}, flat_light] {
      Flight { eye, target_step: vec3(0.0, 0.01, 0.0) }.check(0.04, light)
    }
  }
}
