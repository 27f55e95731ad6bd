// Counts the points of a fine grid over the pixel that lie inside a strip.
fn counted_area(width: F32, distance: F32, normal_x: F32, normal_y: F32) -> F32 {
  var inside = 0
  for row in 0..100 {
    for column in 0..100 {
      along = (F32(column) - 49.5) / 100.0 * normal_x + (F32(row) - 49.5) / 100.0 * normal_y
      if (along - distance).abs() <= width / 2.0 { inside += 1 }
    }
  }

  F32(inside) / 10_000.0
}

test "a tube covers the area of the pixel that it overlaps" {
  angle = F32(each(0, 17, 45, 90, 200)).to_radians()
  width = F32(each(10, 17, 40)) / 10.0
  distance = F32(each(0, 3, 8, 11, 19, 23)) / 10.0
  covered = Strip.of(width).coverage(distance, angle.cos(), angle.sin())
  expect (covered - counted_area(width, distance, angle.cos(), angle.sin())).abs() < 0.006
}

test "a row of pixels adds up to the true width" (slope: u8, shift: u8, size: u8) {
  angle = (F32(slope) / 255.0 * 45.0).to_radians()
  width = (F32(size) + 1.0) / 64.0
  var total: F32 = 0.0
  for column in -6..7 {
    distance = ((F32(column) + F32(shift) / 256.0) * angle.cos()).abs()
    total += Strip.of(width).coverage(distance, angle.cos(), angle.sin())
  }

  expect (total * angle.cos() / width - 1.0).abs() < 1e-5
}

test "a pixel inside a tube is wholly covered, and one outside isn't touched" (degrees: u8) {
  angle = F32(degrees).to_radians()
  expect Strip.of(4.0).coverage(1.25, angle.cos(), angle.sin()) == 1.0
  expect Strip.of(4.0).coverage(2.75, angle.cos(), angle.sin()) == 0.0
  expect Strip.of(0.0).coverage(0.0, angle.cos(), angle.sin()) == 0.0
}
