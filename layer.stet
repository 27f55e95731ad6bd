// What one run of a cable puts in its pixel, ready to be blended.

import shading { Rgb }
import ./body { Body }

// `depth_margin` is its body's, which is too slow to fetch for each pair of layers.
pub data Layer { depth: F32, coverage: F32, color: Rgb, depth_margin: F32, body: read Box<Body> }

pub inline fn Layer.is_solid(self) -> Bool { @coverage >= 1.0 }

pub inline fn Layer.over(self, behind: Rgb) -> Rgb {
  if @is_solid() { @color } else { behind * (1.0 - @coverage) + @color * @coverage }
}

// Says that another layer is no nearer, but is so little deeper that it could really be in front.
pub inline fn Layer.is_close_to(self, other: Layer) -> Bool {
  @depth <= other.depth and other.depth - other.depth_margin < @depth + @depth_margin
}
