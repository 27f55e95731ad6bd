// Blends the cables that share a pixel, in order of their depths there.

import shading { Rgb }
import ./blend { Fragment, blended, in_pixel, inserted, is_in_order, nearest_first, rank, stacked }

part proofs/layers

// A fragment that fills its pixel is painted at once, and only its depth is kept. So memory goes
// to ribbons and the edges of tubes, however many tubes fill the picture.
pub type Layers {
  solid_depths: List<F32>,
  partial: List<Fragment>,
  pub readonly backgrounds: ProofOnly<List<Rgb>>,
  pub readonly added: ProofOnly<List<Fragment>>,
}
  claim @backgrounds.size == @solid_depths.size
  claim every depth in @solid_depths { depth > 0.0 }
  claim every fragment in @partial {
    fragment.pixel < @solid_depths.size and fragment.depth > 0.0 and not is_solid(fragment)
  }

  claim every pixel, depth in @solid_depths {
    stands_for(in_pixel(@partial, pixel), depth, in_pixel(@added, pixel))
  }

pub fn Layers.new(colors: [Rgb]) -> Layers {
  claim identical(result.backgrounds, colors) and result.added.size == 0
  claim result.have_painted(colors)

  Layers {
    solid_depths: List.filled(colors.size, F32.infinity()),
    partial: [],
    backgrounds: proof_only(colors),
    added: proof_only([]),
  }
}

// Says that each pixel has the color of its nearest solid fragment, or else its background.
pub spec fn Layers.have_painted(self, colors: [Rgb]) -> Bool {
  colors.size == @backgrounds.size and every pixel, color in colors {
    identical(color, base(nearest_first(in_pixel(@added, pixel)), @backgrounds[pixel]))
  }
}

// Of two fragments at the same depth, the one that's added first is in front.
pub inline fn Layers.add(edit self, edit colors: [Rgb], fragment: Fragment) {
  proved require @have_painted(colors)
  proved require fragment.pixel < colors.size and 0.0 < fragment.depth < F32.infinity()

  claim identical(@added, old @added + [fragment]) and identical(@backgrounds, old @backgrounds)
  claim @have_painted(colors)

  proof adding_one(
    in_pixel(@partial, fragment.pixel),
    @solid_depths[fragment.pixel],
    in_pixel(@added, fragment.pixel),
    fragment,
    @backgrounds[fragment.pixel],
  )

  @added = proof_only(@added + [fragment])
  if not (fragment.depth < @solid_depths[fragment.pixel]) { return }

  if fragment.coverage >= 1.0 {
    @solid_depths[fragment.pixel] = fragment.depth
    colors[fragment.pixel] = fragment.color
  } else {
    @partial.push(fragment)
  }
}

// Blends the partial fragments over the colors that `add` was given, from back to front.
pub fn Layers.finish(take self, edit colors: [Rgb]) {
  proved require @have_painted(colors)

  claim every pixel, color in colors {
    identical(color, blended(in_pixel((old self).added, pixel), (old self).backgrounds[pixel]))
  }

  spec unsorted = @partial
  spec added = @added
  spec backgrounds = @backgrounds
  Layers { solid_depths, partial, .. } = take self
  var sorted = partial

  // Positive floats are in the same order as their bits.
  sorted.sort_by_int(fragment => Int(fragment.depth.bits()))
  proof blend.sorting_agrees(sorted, unsorted)

  for at, fragment in reverse sorted {
    invariant every pixel, color in colors {
      identical(
        color,
        stacked(up_to(in_pixel(sorted[at..], pixel), solid_depths[pixel]), (old colors)[pixel]),
      )
    }

    if fragment.depth <= solid_depths[fragment.pixel] {
      edit color = colors[fragment.pixel]
      color = color * (1.0 - fragment.coverage) + fragment.color * fragment.coverage
    }
  }

  prove every pixel, color in colors {
    identical(color, blended(in_pixel(added, pixel), backgrounds[pixel]))
  } by {
    blend.sorting_each_pixel(unsorted, pixel)
    stacking_splits(nearest_first(in_pixel(added, pixel)), backgrounds[pixel])
  }
}
