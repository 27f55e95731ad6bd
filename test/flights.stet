// Flies along the main cable in tiny steps, at full size, and checks that no pixel jumps. These
// take too long as plain tests, which aren't optimized.

import cables { Cable, Camera, Light, Vec3 }
import shading { Rgb, black, white }
import vectors { vec3 }

const lowest_point: Vec3 = vec3(0.0, 60.0, 0.0)

const flat = Light { sun: black, ambient: white }

const main_cable = Cable {
  start: vec3(-400.0, 170.0, 0.0),
  end: vec3(400.0, 170.0, 0.0),
  sag: 110.0,
  diameter: 1.0,
  color: white,
}

// The eye and the target each move by a step in each frame.
data Flight { eye: Vec3, eye_step: Vec3 = Vec3.zero(), target_step: Vec3 = Vec3.zero() }

fn Flight.frame(self, number: F64, light: Light) -> List<Rgb> {
  camera = Camera(@eye + @eye_step * number, lowest_point + @target_step * number, 320, 180, 9.0)
  var colors = List.filled(320 * 180, black)
  cables.draw(edit colors, List.filled(320 * 180, F32.infinity()), camera, [main_cable], light)
  colors
}

fn Flight.check(self, limit: F32, light: Light = Light {}) {
  var before = @frame(0.0, light), largest: F32 = 0.0
  if before.all(color => color == black) { panic("the cable is missing") }
  for number in 1..=300 {
    after = @frame(F64(number), light)
    for pixel, color in after { largest = max(largest, (color.r - before[pixel].r).abs()) }
    before = after
  }

  Console.print("from {@eye}, the largest step is {largest}")
  if not (largest <= limit) { panic("a pixel jumps") }
}

fn main() {
  for eye in [vec3(-60.0, 61.0, 0.0), vec3(-100.0, 64.0, 0.0)] {
    Flight { eye, eye_step: vec3(0.001, 0.0, 0.0) }.check(0.07)
  }

  // In flat light all of the outline shows, at every slope.
  Flight { eye: vec3(-198.75, 61.13, 2.62), target_step: vec3(0.0, 0.0, 0.001) }.check(0.07, flat)

  for eye in [vec3(-2400.0, 60.0, 14.0), vec3(-1800.0, 60.0, 0.0), vec3(-3000.0, 60.0, 28.0)] {
    for light in [Light {}, flat] {
      Flight { eye, target_step: vec3(0.0, 0.01, 0.0) }.check(0.04, light)
    }
  }
}
