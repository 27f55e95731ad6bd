import random
import vectors { vec3 }
import ./segment { Segment }

fn camera_with(field_of_view: F64) -> Camera {
  Camera(vec3(0.0, 0.0, 0.0), vec3(0.0, 0.0, -1.0), 24, 20, field_of_view, near: 0.5)
}

fn expect_outline_holds(piece: Piece, camera: Camera) {
  outline = Outline(piece, camera)
  segment = Segment(piece, camera, vec3(0.0, 0.0, 1.0))
  for row in 0..camera.height {
    for column in 0..camera.width {
      expect outline.has(column, row) or segment.sample(F32(column), F32(row)).coverage == 0.0
    }
  }
}

test "every pixel that a piece covers is in its outline" (seed: u32) {
  var rng = random.new(seed)
  scale = 30.0.pow(rng.float())
  start = vec3(rng.normal(), rng.normal(), 1.5 + rng.normal()) * scale
  end = start + vec3(rng.normal(), rng.normal(), rng.normal()) * (scale * rng.float())
  radius = scale * 0.001.pow(rng.float())
  expect_outline_holds(Piece { start, end, radius }, camera_with(30.0 + 110.0 * rng.float()))
}

test "an outline holds a piece that's level, upright, end on or only a point" {
  start = vec3(each(0.0, -1.3), 0.0, each(0.2, 9.0))
  span = each(vec3(3.0, 0.0, 0.0), vec3(0.0, 3.0, 0.0), vec3(0.0, 0.0, 3.0), vec3(0.0, 0.0, 0.0))
  piece = Piece { start, end: start + span, radius: each(0.01, 1.0) }
  expect_outline_holds(piece, camera_with(60.0))
}

test "an outline holds a ribbon that ends just beyond the near plane, in a wide view" {
  piece = Piece { start: vec3(-0.96, -0.332, 0.545), end: vec3(0.211, 0.403, 0.473), radius: 0.002 }
  expect_outline_holds(piece, camera_with(124.93))
}

test "an outline holds any piece that lies along the near plane" (seed: u32) {
  var rng = random.new(seed)
  camera = camera_with(30.0 + 140.0 * rng.float())
  pixel = camera.near / camera.focal_length
  ends = List.filled_by(2, _ => {
    vec3(rng.normal() * 8.0 * pixel, rng.normal() * 8.0 * pixel, camera.near + rng.normal() * pixel)
  })

  radius = pixel * 4.0 * 0.01.pow(rng.float())
  expect_outline_holds(Piece { start: ends[0], end: ends[1], radius }, camera)
}

test "an outline holds a piece that a ray passes only behind the eye" {
  piece = Piece { start: vec3(2.7, -7.2, 0.7), end: vec3(0.56, -2.0, 0.93), radius: 0.05 }
  expect_outline_holds(piece, camera_with(172.0))
}

test "a thin diagonal piece's outline is only a few pixels wide" {
  piece = Piece { start: vec3(-4.0, -4.0, 10.0), end: vec3(4.0, 4.0, 10.0), radius: 0.01 }
  columns = Outline(piece, camera_with(60.0)).columns_in(each(4..16))
  expect columns.end - columns.start == 3
}
