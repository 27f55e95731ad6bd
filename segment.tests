import ./tests/support { level_view }

// The sun is to the right, and behind the eye.
const to_sun: vectors.Vec3<F64> = vec3(0.8, 0.0, -0.6)

// At a depth of 100, a pixel in the middle of this camera's picture is 1 unit across. The view's
// axis goes through the center of the pixel in column 100 and row 100.
fn segment(start: vectors.Vec3<F64>, end: vectors.Vec3<F64>, diameter: F64) -> Segment {
  camera = level_view(201, 201, 100.0, near: 1.0)
  Segment(Piece { start, end, radius: diameter / 2.0 }, camera, to_sun)
}

fn upright(x: F64, depth: F64, diameter: F64) -> Segment {
  segment(vec3(x, -20.0, depth), vec3(x, 20.0, depth), diameter)
}

fn row_total(segment: Segment, row: Int) -> F32 {
  var total: F32 = 0.0
  for column in 0..201 { total += segment.sample(F32(column), F32(row)).coverage }
  total
}

test "a thin cable is a pixel wide, and as faint as it is thin" {
  thin = upright(0.0, 100.0, 0.25)
  expect thin.sample(100.0, 100.0).coverage.is_near(0.25, 1e-5)
  expect thin.sample(each(99.0, 101.0), 100.0).coverage < 1e-4
}

test "a thick cable is solid, and its depth is that of its surface" {
  thick = upright(0.0, 100.0, 10.0)
  expect thick.sample(each(96.0, 100.0, 104.0), 100.0).coverage == 1.0
  expect thick.sample(100.0, 100.0).depth.is_near(95.0, 1e-5)
  expect thick.sample(each(94.0, 106.0), 100.0).coverage == 0.0
}

test "a cable at the side of a wide view is as much wider as perspective makes it" {
  expect row_total(upright(75.0, 100.0, 0.4), 100).is_near(0.4 * 1.25, 0.005)
}

test "one segment is a tube where it's near and a ribbon where it's far" {
  receding = segment(vec3(0.0, -20.0, 80.0), vec3(0.0, 30.0, 120.0), 1.0)
  expect receding.sample(100.0, 80.0).coverage == 1.0
  expect receding.sample(101.0, 80.0).coverage > 0.05
  expect receding.sample(100.0, 120.0).coverage < 0.9
  expect receding.sample(101.0, 120.0).coverage < 1e-4
  for row in 77..123 {
    depth = 96.0 / (1.0 - 0.8 * F32(row - 100) / 100.0)
    expect row_total(receding, row).is_near(100.0 / depth, 0.002)
  }
}

test "a tube that points at the eye is a disc" {
  end_on = segment(vec3(0.0, 0.0, 100.0), vec3(0.0, 0.0, 140.0), 10.0)
  expect end_on.sample(100.0, 100.0).coverage == 1.0
  expect end_on.sample(100.0, 100.0).depth.is_near(95.0, 1e-5)
  var area: F32 = 0.0
  for row in 90..=110 { area += row_total(end_on, row) }
  expect (area - 78.7).abs() < 1.0
}

test "nothing is drawn behind the near plane, and a tube that it cuts is solid" {
  expect upright(0.0, each(-5.0, 0.7), 0.5).sample(100.0, 100.0).coverage == 0.0
  cut = upright(0.0, each(0.8, 1.2), 0.5).sample(100.0, 100.0)
  expect cut.coverage == 1.0 and cut.depth == 1.0
}

test "a tube is brightest where it faces the sun" {
  thick = upright(0.0, 1000.0, 200.0)
  expect thick.sample(108.0, 100.0).exposure > 0.99
  expect thick.sample(100.0, 100.0).exposure.is_near(0.64, 0.001)
  expect thick.sample(91.0, 100.0).exposure < 0.2
}

test "a ribbon is evenly lit" {
  thin = upright(0.4, 100.0, 0.9)
  expect thin.sample(100.0, 100.0).exposure == thin.sample(101.0, 100.0).exposure
}

test "a cable is as bright at any width, and wherever it falls between pixels" {
  for tenths in 1..80 {
    for shift in 0..8 {
      cable = upright(F64(shift) / 8.0, 100.0, F64(tenths) / 10.0)
      var light: F32 = 0.0
      for column in 94..=106 {
        sample = cable.sample(F32(column), 100.0)
        light += sample.coverage * sample.exposure
      }

      expect (light / (F32(tenths) / 10.0) / F32(mean_exposure(0.8, 0.6))).is_near(1.0, 0.03)
    }
  }
}

test "only a cable's own two ends are lit as round" {
  camera = Camera(vec3(0.0, 0.0, 0.0), vec3(0.0, 0.0, -1.0), 9, 9)
  pieces = List.filled_by(3, i => Piece {
    start: vec3(F64(i), 0.0, 9.0),
    end: vec3(F64(i + 1), 0.0, 9.0),
    radius: 1.0,
  })

  chain = Segment.chain(pieces, 0.0, camera, to_sun)
  expect chain.map(link => link.sunlight.lit_as.from.is_finite()) == [true, false, false]
  expect chain.map(link => link.sunlight.lit_as.to.is_finite()) == [false, false, true]
}
