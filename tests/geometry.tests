// Compares pictures with what geometry says they should be. These tests use only the package's
// public calls, and work out what they expect by themselves.

import cables { Cable, Vec3 }
import math { pi }
import random
import shading { white }
import vectors { vec3 }
import ./support { drawn, filled, level_view }
import ./tracer { any_direction, point_on }

// A view from the origin down the negative z axis.
data View { width: Int, height: Int, focal_length: F64 }

// Returns the share of each pixel that a cable covers, in front of a wall at the given depth.
fn View.coverage(self, cable: Cable, wall: F32 = F32.infinity()) -> List<F64> {
  camera = level_view(@width, @height, @focal_length)
  drawn([cable], camera, depths: filled(camera, wall)).map(color => F64(color.r))
}

fn View.column_total(self, coverage: [F64], column: Int) -> F64 {
  var total = 0.0
  for row in 0..@height { total += coverage[row * @width + column] }
  total
}

fn cable(start: Vec3, end: Vec3, sag: F64, diameter: F64) -> Cable {
  Cable { start, end, sag, diameter, color: white }
}

test "a straight cable has its true width in every column, at any slope" (tilt: i8, shift: u8) {
  // At the cable's depth, a pixel is 1 unit across.
  view = View { width: 24, height: 48, focal_length: 2000.0 }
  slope = F64(tilt) / 100.0
  diameter = each(0.001, 0.3, 1.0, 2.6)
  middle = vec3(0.0, F64(shift) / 256.0, -2000.0)
  half = vec3(3000.0, 3000.0 * slope, 0.0)
  coverage = view.coverage(cable(middle - half, middle + half, 0.0, diameter))
  for column in 0..view.width {
    expect (view.column_total(coverage, column) / diameter / slope.hypot(1.0)).is_near(1.0, 0.001)
  }
}

test "no join of a sagging cable is lighter or darker than the rest" {
  view = View { width: 200, height: 60, focal_length: 2000.0 }
  diameter = each(0.02, 0.5, 0.99, 1.01, 2.5, 7.0)
  shift = each(0.0, 0.3, 0.5)
  (start, end) = (vec3(shift - 120.0, 20.0, -2000.0), vec3(shift + 120.0, 20.0, -2000.0))
  coverage = view.coverage(cable(start, end, 35.0 + shift, diameter))
  for column in 0..view.width {
    slope = 2.0 * (35.0 + shift) * (F64(column) - 99.5 - shift) / (120.0 * 120.0)
    expect (view.column_total(coverage, column) / diameter / slope.hypot(1.0)).is_near(1.0, 0.015)
  }
}

test "a receding cable narrows smoothly from a tube to a ribbon, and then fades" {
  // The cable is level with the eye, so its width in a column is just diameter / depth.
  view = View { width: 300, height: 12, focal_length: 400.0 }
  coverage = view.coverage(cable(vec3(-20.0, 0.0, -20.0), vec3(1000.0, 0.0, -2000.0), 0.0, 0.5))
  for column in 0..view.width {
    ray_slope = (F64(column) - 149.5) / 400.0
    t = (20.0 + 20.0 * ray_slope) / (1020.0 - 1980.0 * ray_slope)
    width = 0.5 * 400.0 / (20.0 + 1980.0 * t)
    expect (view.column_total(coverage, column) / width).is_near(1.0, 0.002)
  }
}

test "a distant cable keeps its brightness as it drifts across the pixels" {
  view = View { width: 48, height: 48, focal_length: 2000.0 }
  (start, end) = (vec3(-15.0, 15.0, -1900.0), vec3(each(-15.0, 0.0, 15.0), -15.0, -2100.0))
  totals = List.filled_by(16, step => {
    drift = vec3(F64(step) / 16.0, F64(step) / 11.0, 0.0)
    view.coverage(cable(start + drift, end + drift, 3.0, 0.05)).sum()
  })

  expect totals.all(total => (total / totals[0]).is_near(1.0, 0.01))
}

test "both sides of a cable that's seen edge on count, wherever they fall between pixels" {
  // The sides are less than a pixel apart, and the bottom of the curve may be out of the picture.
  view = View { width: 8, height: 60, focal_length: 20_000.0 }
  x = F64(each(0..6)) / 6.0
  (start, end) = (vec3(x, 40.0, -19_950.0), vec3(x + 0.9, 40.0, -20_050.0))
  coverage = view.coverage(cable(start, end, each(65.0, 75.0), 0.01))
  for row in coverage.chunks(8).list()[..52] { expect row.sum().is_near(2.0 * 0.01, 0.0002) }
}

test "a thin cable's total is its area on screen, from any side" (seed: u32) {
  var rng = random.new(seed)
  view = View { width: 48, height: 48, focal_length: 500.0 }
  start = vec3(rng.float() * 30.0 - 15.0, rng.float() * 15.0, -450.0 - rng.float() * 200.0)
  end = vec3(rng.float() * 30.0 - 15.0, rng.float() * 15.0, -450.0 - rng.float() * 200.0)
  thin = cable(start, end, rng.float() * 18.0, 0.001)
  var area = 0.0
  for step in 0..200 {
    (from, to) = (point_on(thin, F64(step) / 200.0), point_on(thin, F64(step + 1) / 200.0))
    length = (to.xy() / to.z - from.xy() / from.z).length() * 500.0
    area += length * thin.diameter * 500.0 / -from.z
  }

  // The two sides of a sharp bend count once in the pixels at its tip, which loses some length.
  expect -1.5 <= (view.coverage(thin).sum() - area) / thin.diameter <= 0.5
}

test "a cable that's only a few pixels long, or less than one, covers its own area" (seed: u32) {
  var rng = random.new(seed)
  view = View { width: 12, height: 12, focal_length: 5000.0 }
  (length, diameter) = (each(0.0, 0.1, 1.0, 2.0, 5.0), each(0.001, 0.3, 1.0))
  middle = vec3(rng.float(), rng.float(), -5000.0)
  angle = rng.float() * pi
  half = vec3(angle.cos(), angle.sin(), rng.normal()) * (length / 2.0)
  area = length * diameter + pi / 4.0 * diameter * diameter
  total = view.coverage(cable(middle - half, middle + half, 0.0, diameter)).sum()

  // A pixel treats a round end's edge as straight, which adds a little to it.
  expect 0.8 * area <= total <= 1.2 * area + 0.25 * diameter * diameter
}

test "a very thin ribbon stops at its ends, so two that meet leave no bright spot" (shift: u8) {
  view = View { width: 12, height: 3, focal_length: 1000.0 }
  meeting = vec3(F64(shift) / 256.0, 0.0, -1000.0)
  left = view.coverage(cable(meeting - vec3(20.0, 0.0, 0.0), meeting, 0.0, 0.001))
  right = view.coverage(cable(meeting, meeting + vec3(20.0, 0.0, 0.0), 0.0, 0.001))
  for pixel in 12..24 {
    expect ((left[pixel] + right[pixel]) / 0.001).is_near(1.0, 0.002)
  }
}

// Returns whether a ray from the origin meets any of the balls before it reaches the wall.
fn meets_balls(ray: Vec3, centers: [Vec3], radius: F64, wall: F64) -> Bool {
  unit = ray / ray.length()
  centers.any(center => {
    along = center.dot(unit)
    inside = radius * radius - center.length_squared() + along * along
    inside > 0.0 and (along - inside.sqrt()) * -unit.z < wall
  })
}

fn expect_row_of_balls(seed: Int) {
  var rng = random.new(seed)
  view = View { width: 20, height: 20, focal_length: 30.0 }
  start = vec3(rng.normal() * 5.0, rng.normal() * 3.0 + 2.0, -12.0)
  end = vec3(rng.normal() * 5.0, rng.normal() * 3.0 + 2.0, -24.0)
  tube = cable(start, end, rng.float() * 5.0, 2.5)
  centers = List.filled_by(81, i => point_on(tube, F64(i) / 80.0))
  for index, covered in view.coverage(tube) {
    var hits = 0
    for sample in 0..25 {
      x = F64(index % 20 - 10) + (F64(sample % 5) + 0.5) / 5.0
      y = F64(index / 20 - 10) + (F64(sample / 5) + 0.5) / 5.0
      hits += Int(meets_balls(vec3(x, -y, -30.0), centers, 1.25, F64.infinity()))
    }

    // Five rays across a pixel can be out by a tenth, and the division by a sixteenth.
    expect covered.is_near(F64(hits) / 25.0, 0.1 + 1.0 / 16.0)
  }
}

test "a tube covers what rays find of a row of balls along its curve" (seed: u32) {
  expect_row_of_balls(seed)
}

test "a tube covers what rays find in its bends, even where both sides are in one pixel" {
  // The last four bend so tightly that both of their sides reach one pixel.
  expect_row_of_balls(each(0, 1, 2, 3, 4, 5, 6, 7, 24, 4428, 7795, 2049276481))
}

test "the round end of a tube that's three pixels wide covers what rays find" {
  expect_row_of_balls(2169943336)
}

test "a cable that's seen edge on has no step where it becomes a tube" {
  // Its two sides are in line, so a tube hides its far side, though a thin ribbon doesn't.
  view = View { width: 8, height: 8, focal_length: 2000.0 }
  x = each(0.0, 0.3, 0.5)
  (start, end) = (vec3(x, 40.0, -1990.0), vec3(x, 40.0, -2010.0))
  widths = List.filled_by(71, i => {
    view.coverage(cable(start, end, 80.0, F64(i + 20) / 50.0))[..8].sum()
  })

  for i in 1..widths.size { expect widths[i].is_near(widths[i - 1], 0.05) }
  for i in 31..widths.size { expect widths[i].is_near(F64(i + 20) / 50.0, 0.05) }
}

test "a tube that recedes into a ribbon has no hole in its bend, whichever end is its start" {
  // It's a pixel and a half wide at its near end, and a third of a pixel at its far one.
  view = View { width: 24, height: 24, focal_length: 443.5 }
  (near, far) = (vec3(3.23, -0.3, -255.0), vec3(11.53, 1.62, -1254.0))
  (start, end) = each((near, far), (far, near))
  expect view.coverage(cable(start, end, 5.23, 0.86))[14 * 24 + 16].is_near(0.9, 1.0 / 16.0)
}

test "a cable covers the same of each pixel, whichever end is its start" (seed: u32) {
  var rng = random.new(seed)
  view = View { width: 16, height: 16, focal_length: 30.0 * 50.0.pow(rng.float()) }
  near = vec3(rng.normal() * 2.0, rng.normal() + 2.0, -view.focal_length)
  far = (near + vec3(rng.normal(), rng.normal(), 0.0)) * 10.0.pow(rng.float())
  (sag, diameter) = (rng.float() * 10.0, 0.3 * 10.0.pow(rng.float()))
  outward = view.coverage(cable(near, far, sag, diameter))
  for pixel, covered in view.coverage(cable(far, near, sag, diameter)) {
    expect covered.is_near(outward[pixel], 0.05)
  }
}

test "a tube that enters a wall ends where its surface does" {
  view = View { width: 40, height: 20, focal_length: 60.0 }
  tube = cable(vec3(-6.0, 1.0, -12.0), vec3(9.0, 0.0, -24.0), 1.0, 2.0)
  centers = List.filled_by(301, i => point_on(tube, F64(i) / 300.0))
  in_the_open = view.coverage(tube)
  for index, covered in view.coverage(tube, 17.0) {
    ray = vec3(F64(index % 40) - 19.5, 9.5 - F64(index / 40), -60.0)
    if meets_balls(ray, centers, 1.0, 16.95) {
      expect covered == in_the_open[index] and covered > 0.4
    } else if in_the_open[index] == 1.0 and not meets_balls(ray, centers, 1.0, 17.05) {
      expect covered == 0.0
    }
  }
}

test "a cable that's wholly behind a wall, however slightly, leaves no trace" (seed: u32) {
  var rng = random.new(seed)
  view = View { width: 16, height: 16, focal_length: 20.0 }
  diameter = 8.0 * 0.001.pow(rng.float())
  depth = 50.001 + diameter / 2.0
  start = vec3(rng.normal() * 15.0, rng.normal() * 15.0, -depth)
  end = vec3(rng.normal() * 15.0, rng.normal() * 15.0, -depth - F64(rng.below(2)) * 20.0)
  expect view.coverage(cable(start, end, rng.normal() * 5.0, diameter), 50.0).all(c => c == 0.0)
}

test "a tube that the eye passes just over has a smooth edge" {
  // The tube's radius is 1, and its axis is straight under the eye.
  view = View { width: 4, height: 60, focal_length: 40.0 }
  height = 1.1 + F64(each(0..10)) / 100.0
  coverage = view.coverage(cable(vec3(-9.0, -height, 0.0), vec3(9.0, -height, 0.0), 0.0, 2.0))
  edge = 40.0 * (height * height - 1.0).sqrt()
  for row in 0..60 {
    expect coverage[row * 4].is_near((F64(row - 29) - edge).clamp(0.0, 1.0), 0.02)
  }
}

// Returns whether a ray from the origin meets a straight tube that the origin is outside of.
fn meets_tube(ray: Vec3, tube: Cable) -> Bool {
  span = tube.end - tube.start
  (from, run) = (tube.start.cross(ray), span.cross(ray))
  closest = tube.start + span * (-from.dot(run) / run.length_squared()).clamp(0.0, 1.0)
  closest.dot(ray) > 0.0 and closest.cross(ray).length() < tube.diameter / 2.0 * ray.length()
}

test "a tube's edge covers what rays find, however close it is to the eye" (seed: u32) {
  var rng = random.new(seed)
  view = View { width: 20, height: 20, focal_length: 15.0 + rng.float() * 25.0 }
  axis = any_direction(edit rng)
  aside = axis.cross(any_direction(edit rng))
  beside_eye = aside * ((11.0 + rng.float() * 9.0) / aside.length())
  (start, end) = (beside_eye - axis * (rng.float() * 40.0), beside_eye + axis * 40.0)
  tube = cable(start, end, 0.0, 20.0)
  for index, covered in view.coverage(tube) {
    var hits = 0
    for k in 0..64 {
      x = F64(index % 20 - 10) + (F64(k) + 0.5) / 64.0
      y = F64(index / 20 - 10) + (F64(k * 19 % 64) + 0.5) / 64.0
      hits += Int(meets_tube(vec3(x, -y, -view.focal_length), tube))
    }

    // The rays can be out by a sixteenth, and a pixel treats a curved edge as straight.
    expect covered.is_near(F64(hits) / 64.0, 0.125)
  }
}
