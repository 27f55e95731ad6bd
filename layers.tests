import shading { black, rgb }
import ./outline { Span }

const red = rgb(1.0, 0.0, 0.0)
const green = rgb(0.0, 1.0, 0.0)

fn finished(added: [(u32, Layer)]) -> List<Rgb> {
  var colors = List.filled(3, black), layers = Layers(3)
  for (pixel, layer) in added { layers.add(pixel, layer) }
  depths = List.filled(3, F32.infinity())
  layers.finish(edit colors, Tile { rows: Span { start: 0, end: 1 }, width: 3, depths })
  colors
}

test "the nearer layer is on top, whichever is added first" {
  near = (u32(1), Layer { depth: 2.0, coverage: 0.5, color: red })
  far = (u32(1), Layer { depth: 3.0, coverage: 0.5, color: green })
  expect finished(each([near, far], [far, near])) == [black, rgb(0.5, 0.25, 0.0), black]
}

// There are few pixels and depths, so that layers often share a pixel, and tie.
type Few = Int where 0 <= it <= 2

test "layers agree with blending each pixel from back to front" (drawn: [(Few, Few, Few, u8)]) {
  layers = drawn.map(
    ((pixel, depth, quarters, tint)) => (
      u32(pixel),
      Layer {
        depth: F32(depth + 1) * 0.7,
        coverage: F32(quarters + 2) / 4.0,
        color: rgb(F32(tint), 1.0, 0.0),
      },
    )
  )

  var expected = List.filled(3, black)
  for depth in reverse 1..4 {
    for (pixel, each) in reverse layers {
      if each.depth != F32(depth) * 0.7 { continue }
      behind = expected[pixel] * (1.0 - each.coverage)
      expected[pixel] = behind + each.color * each.coverage
    }
  }

  expect finished(layers) == expected
}
