import shading { black, rgb }

const red = rgb(1.0, 0.0, 0.0)
const green = rgb(0.0, 1.0, 0.0)

fn painted(fragments: [Fragment]) -> List<Rgb> {
  var colors = List.filled(3, black), layers = Layers(colors)
  for fragment in fragments { layers.add(edit colors, fragment) }
  layers.finish(edit colors)
  colors
}

test "the nearer fragment is on top, whichever is added first" {
  near = Fragment { pixel: 1, depth: 2.0, coverage: 0.5, color: red }
  far = Fragment { pixel: 1, depth: 3.0, coverage: 0.5, color: green }
  expect painted(each([near, far], [far, near])) == [black, rgb(0.5, 0.25, 0.0), black]
}

// There are few pixels and depths, so that fragments often share a pixel, and tie.
type Few = Int where 0 <= it <= 2

test "layers agree with painting each pixel from back to front" (drawn: [(Few, Few, Few, u8)]) {
  fragments = drawn.map(((pixel, depth, quarters, tint)) => Fragment {
    pixel: u32(pixel),
    depth: F32(depth + 1) * 0.7,
    coverage: F32(quarters + 2) / 4.0,
    color: rgb(F32(tint), 1.0, 0.0),
  })

  var expected = List.filled(3, black)
  for depth in reverse 1..4 {
    for each in reverse fragments {
      if each.depth != F32(depth) * 0.7 { continue }
      behind = expected[each.pixel] * (1.0 - each.coverage)
      expected[each.pixel] = behind + each.color * each.coverage
    }
  }

  expect painted(fragments) == expected
}
