import shading { black, rgb }
import ./body { Body }
import ./curve { Piece }
import ./outline { Span }
import ./tests/support { bar, down, square_view }

const red = rgb(1.0, 0.0, 0.0)
const green = rgb(0.0, 1.0, 0.0)

fn any_body() -> Box<Body> {
  Box.of(Body(Piece { start: bar.start, end: bar.end, radius: 1.0 }, bar, square_view(), down))
}

// With no margin it's never close to another, so only its depth orders it.
fn plain_layer(depth: F32, coverage: F32, color: Rgb, body: Box<Body>) -> Layer {
  Layer { depth, coverage, color, depth_margin: 0.0, body }
}

fn finished(added: [(u32, Layer)]) -> List<Rgb> {
  var colors = List.filled(3, black), layers = Layers(3)
  for (pixel, layer) in added { layers.add(pixel, layer) }
  depths = List.filled(3, F32.infinity())
  layers.finish(edit colors, Tile { rows: Span { start: 0, end: 1 }, width: 3, depths })
  colors
}

test "the nearer layer is on top, whichever is added first" {
  body = any_body()
  near = (u32(1), plain_layer(2.0, 0.5, red, body))
  far = (u32(1), plain_layer(3.0, 0.5, green, body))
  expect finished(each([near, far], [far, near])) == [black, rgb(0.5, 0.25, 0.0), black]
}

// There are few pixels and depths, so that layers often share a pixel, and tie.
type Few = Int where 0 <= it <= 2

test "layers agree with blending each pixel from back to front" (drawn: [(Few, Few, Few, u8)]) {
  body = any_body()
  layers = drawn.map(((pixel, depth, quarters, tint)) => {
    color = rgb(F32(tint), 1.0, 0.0)
    (u32(pixel), plain_layer(F32(depth + 1) * 0.7, F32(quarters + 2) / 4.0, color, body))
  })

  var expected = List.filled(3, black)
  for depth in reverse 1..4 {
    for (pixel, each) in reverse layers {
      if each.depth != F32(depth) * 0.7 { continue }
      behind = expected[pixel] * (1.0 - each.coverage)
      expected[pixel] = behind + each.color * each.coverage
    }
  }

  expect finished(layers) == expected
}
