import ./tests/support { ahead, origin }

test "x is to the right, y is up, and the field of view spans the picture's height" {
  camera = Camera(origin, ahead, 200, 100, field_of_view: 90.0)
  corner = camera.project(vec3(20.0, 10.0, -10.0)) else panic("it's ahead")
  expect corner.x.is_near(200.0, 1e-9) and corner.y.abs() < 1e-9
  expect corner.depth == 10.0
}

test "a point that's too near, or behind, has no place in the picture" {
  camera = Camera(origin, ahead, 200, 100, near: 2.0)
  expect camera.project(vec3(0.0, 0.0, each(-1.9, 0.0, 5.0))) is none
  expect camera.project(vec3(0.0, 0.0, -2.0)) is not none
}

test "a point on a pixel's ray projects to that pixel" (x: u8, y: u8, steps: u8) {
  camera = Camera(vec3(3.0, 40.0, 7.0), vec3(-9.0, 2.0, 1.0), 256, 200, up: vec3(0.2, 0.1, 1.0))
  depth = F64(steps) + 1.0
  seen = camera.project(camera.eye + camera.ray(F64(x), F64(y)) * depth) else panic("it's ahead")
  expect (seen.x - F64(x)).abs() + (seen.y - F64(y)).abs() + (seen.depth - depth).abs() < 1e-9
}

expect Camera(vec3(F64.nan(), 0.0, 0.0), ahead, 9, 9) fails :position
expect Camera(origin, ahead * 2e12, 9, 9) fails :position
expect Camera(origin, origin, 9, 9) fails :direction
expect Camera(origin, ahead, 9, 9, up: each(ahead, origin, origin / 0.0)) fails :direction
expect Camera(origin, ahead, each(-1, 0, 65_537), 9) fails :size
expect Camera(origin, ahead, 9, each(-1, 0, 65_537)) fails :size
expect Camera(origin, ahead, 9, 9, field_of_view: each(0.0, 180.0, F64.nan())) fails :field_of_view
expect Camera(origin, ahead, 9000, 9, field_of_view: 90.0) fails :field_of_view
expect Camera(origin, ahead, 9, 9, near: each(0.0, F64.infinity(), F64.nan())) fails :near
expect Camera(origin, ahead, 9, 9, field_of_view: each(0.1, 179.0)).width == 9
