// Blends the cables that share a pixel, in order of their depths there.

import shading { Rgb }

// What one cable puts in one pixel. Its depth is positive.
pub data Fragment { pixel: u32, depth: F32, coverage: F32, color: Rgb }

// A fragment that fills its pixel is painted at once, and only its depth is kept. So memory goes
// to ribbons and the edges of tubes, however many tubes fill the picture.
pub type Layers { solid_depths: List<F32>, partial: List<Fragment> }
  claim every fragment in @partial { fragment.pixel < @solid_depths.size }

pub fn Layers.new(pixel_count: Size) -> Layers {
  Layers { solid_depths: List.filled(pixel_count, F32.infinity()), partial: [] }
}

pub spec fn Layers.pixel_count(self) -> Int { @solid_depths.size }

// Of two fragments at the same depth, the one that's added first is in front.
pub inline fn Layers.add(edit self, edit colors: [Rgb], fragment: Fragment) {
  proved require fragment.pixel < colors.size and colors.size == @pixel_count()

  claim colors.size == old colors.size and @pixel_count() == old @pixel_count()
  claim every i in 0..colors.size { i == fragment.pixel or identical(colors[i], (old colors)[i]) }
  claim identical(@partial, old @partial) or identical(@partial, old @partial + [fragment])

  if not (fragment.depth < @solid_depths[fragment.pixel]) { return }

  if fragment.coverage >= 1.0 {
    @solid_depths[fragment.pixel] = fragment.depth
    colors[fragment.pixel] = fragment.color
  } else {
    @partial.push(fragment)
  }
}

// Blends the partial fragments over the colors that `add` was given, from back to front.
pub fn Layers.finish(edit self, edit colors: [Rgb]) {
  proved require colors.size == @pixel_count()

  claim every i in 0..colors.size {
    identical(colors[i], (old colors)[i]) or any fragment in old @partial { fragment.pixel == i }
  }

  // Positive floats are in the same order as their bits.
  @partial.sort_by_int(fragment => Int(fragment.depth.bits()))
  for fragment in reverse @partial {
    if fragment.depth <= @solid_depths[fragment.pixel] {
      edit color = colors[fragment.pixel]
      color = color * (1.0 - fragment.coverage) + fragment.color * fragment.coverage
    }
  }
}
