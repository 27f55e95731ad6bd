import shading { white }
import vectors { vec3 }

fn pattern(length: F64, band_length: F64, x: F64 = 0.0) -> BandPattern {
  (start, end) = (vec3(x, 0.0, 0.0), vec3(x + length, 0.0, 0.0))
  cable = Cable { start, end, sag: 0.0, diameter: 1.0, color: white }
  BandPattern(cable, band_length, vec3(0.0, -1.0, 0.0))
}

fn BandPattern.at(self, middle: F64, size: F64 = 1.0, cap: F64 = 5.0) -> F64 {
  @share(Window { middle, size, start_cap: cap, end_cap: cap }, Extent { from: 0.0, to: @length })
}

expect [5.0, 15.0, 25.0, 33.0].map(at => pattern(35.0, 10.0).at(at)) == [0.0, 1.0, 0.0, 1.0]

test "a pixel on a band's edge gets what it sees of each color" (middle: u8, eighths: u8) {
  (from, size) = (F64(middle) * 0.37, F64(eighths % 15 + 1) / 8.0)
  points = List.filled_by(200, i => from + size * (F64(i) + 0.5) / 200.0)
  second = F64(points.count(at => at.floor_mod(6.0) >= 3.0)) / 200.0
  expect pattern(100.0, 3.0).at(from + size / 2.0, size).is_near(second, 0.003)
}

test "a round end has the color of the band that it closes, however short that is" {
  (length, last) =
    each((0.0, 0.0), (9.0, 0.0), (10.0, 0.0), (10.001, 1.0), (20.0, 1.0), (21.0, 0.0))
  expect pattern(length, 10.0).at(each(-1.0, -99.0)) == 0.0
  expect pattern(length, 10.0).at(length + each(1.0, 99.0)) == last
}

test "rounding adds no band to a cable that its bands fit exactly" (count: u8) {
  band_length = each(0.1, 0.3, 7.7)
  length = F64(Int(count) + 1) * band_length
  expect pattern(length, band_length, each(0.0, -5e9)).at(length + 1.0) == F64(count % 2)
}

test "bands that are too short to show have the whole cable's mean, up to a ribbon's ends" {
  expect pattern(100.0, each(0.5, 0.01, 1e-300, 5e-324)).at(F64(each(-1..102)), cap: 0.0) == 0.5
  expect pattern(1.5, 0.5).at(each(0.0, 0.7, 2.0), cap: 0.0).is_near(1.0 / 3.0, 1e-9)
  expect pattern(0.2, 0.3).at(each(0.0, 0.1, 0.5), cap: 0.0) == 0.0
}

test "bands fade with no step as they shrink" {
  shares = List.filled_by(200, i => pattern(100.0, 1.0).at(50.5, 0.5 + F64(i) / 200.0))
  expect shares[0] == 0.0 and shares[199] == 0.5
  for i in 1..200 { expect 0.0 <= shares[i] - shares[i - 1] <= 0.01 }
}

test "a pixel sees none of the cable that doesn't reach it" {
  window = Window { middle: each(0.0, 13.0, 500.0), size: 1e6 }
  expect pattern(100.0, 10.0).share(window, Extent { from: 11.0, to: 14.0 }) == 1.0
}
