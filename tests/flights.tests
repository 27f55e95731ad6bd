// Flies the camera in tiny steps, and checks that no pixel jumps. The main cable is seen along its
// length, as it is on the approach to a bridge.

import cables { Cable, Camera, Light, Vec3 }
import shading { Rgb, black, white }
import vectors { vec3 }

const lowest_point: Vec3 = vec3(0.0, 60.0, 0.0)

const main_cable = Cable {
  start: vec3(-400.0, 170.0, 0.0),
  end: vec3(400.0, 170.0, 0.0),
  sag: 110.0,
  diameter: 1.0,
  color: white,
}

fn drawn(camera: Camera, light: Light = Light {}, cable: Cable = main_cable) -> List<Rgb> {
  var colors = List.filled(camera.width * camera.height, black)
  cables.draw(edit colors, List.filled(colors.size, F32.infinity()), camera, [cable], light)
  colors
}

fn view(eye: Vec3, target: Vec3 = lowest_point) -> Camera { Camera(eye, target, 320, 180, 9.0) }

test "a near cable's shaded underside doesn't flash on its outline" {
  colors = drawn(view(vec3(-60.0, each(61.0, 61.00001, 61.00002), 0.0)))
  for (column, light) in [(157, 0.17), (158, 0.20), (161, 0.21), (162, 0.18)] {
    expect F64(colors[105 * 320 + column].r).is_near(light, 0.03)
  }
}

test "a distant cable's turn doesn't flash" {
  lights = [60.66, 60.67, 60.68].map(y => {
    drawn(view(vec3(-2400.0, 60.0, 14.0), vec3(0.0, y, 0.0)))[90 * 320 + 159].r
  })

  expect lights[0] > 0.05 and lights.all(one => lights.all(other => one.is_near(other, 0.005)))
}
