import shading { rgb, white }

const good = HazeLayer { density: 0.001 }

fn with_second(layer: HazeLayer) -> HazeFault? {
  Haze { layers: [good, layer], color: :uniform(white) }.fault(4)
}

test "the ends of each range are accepted" {
  (size, level) = (each(0.0, -0.0, 1e12), each(-1e12, 1e12))
  layer = HazeLayer { density: size, level, falloff: size }
  expect Haze { layers: [layer], color: :uniform(white * -3e38), start: size }.fault(4) is none
}

test "a number that's out of range is named, with its layer" {
  bad = each(-1e-300, 1.001e12, F64.infinity(), F64.nan())
  expect with_second(HazeLayer { density: bad }) == :density(1)
  expect with_second(HazeLayer { density: 0.0, falloff: bad }) == :falloff(1)
  expect Haze { layers: [], color: :uniform(white), start: bad }.fault(4) == :start
}

test "a level can be negative, but not out of range" {
  level = each(1.001e12, F64.infinity(), F64.nan()) * each(-1.0, 1.0)
  expect with_second(HazeLayer { ..good, level }) == :level(1)
}

test "each color has to be finite" {
  bad = rgb(1.0, 1.0, each(F32.infinity(), -F32.infinity(), F32.nan()))
  colors = [white, white, white, bad]
  expect Haze { layers: [good], color: :uniform(bad) }.fault(4) == :color
  expect Haze { layers: [good], color: :per_pixel(colors) }.fault(4) == :color
}

test "a picture of colors has to have one for each pixel" {
  colors = List.filled(each(0..6), white)
  fault = Haze { layers: [good], color: :per_pixel(colors) }.fault(4)
  expect fault == if colors.size == 4 { none } else { :color_count }
}
