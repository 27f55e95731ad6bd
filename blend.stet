// What it means to blend a pixel's layers in depth order. Nothing here is compiled: layers.stet
// does the work, and is proved to give these colors.

import shading { Rgb }

part proofs/blend

// What one cable puts in one pixel.
pub data Fragment { pixel: u32, depth: F32, coverage: F32, color: Rgb }

// Returns the color of a pixel that has these fragments over its background.
pub spec fn blended(fragments: [Fragment], background: Rgb) -> Rgb {
  stacked(nearest_first(fragments), background)
}

// Puts each fragment over all of those that come after it.
pub spec fn stacked(fragments: [Fragment], background: Rgb) -> Rgb {
  if fragments.size == 0 { return background }

  top = fragments[0]
  if top.coverage >= 1.0 { return top.color }
  stacked(fragments[1..], background) * (1.0 - top.coverage) + top.color * top.coverage
}

// Of two fragments at the same depth, the one that came first stays first.
pub spec fn nearest_first(fragments: [Fragment]) -> [Fragment] {
  claim result.size == fragments.size
  claim is_in_order(result)

  if fragments.size == 0 { return [] }
  inserted(nearest_first(fragments[..fragments.size - 1]), fragments[fragments.size - 1])
}

pub spec fn inserted(sorted: [Fragment], new: Fragment) -> [Fragment] {
  claim result.size == sorted.size + 1
  claim every each in result {
    identical(each, new) or any other in sorted { identical(each, other) }
  }

  claim if is_in_order(sorted) { is_in_order(result) }

  if sorted.size == 0 or rank(new.depth) < rank(sorted[0].depth) { return [new] + sorted }
  [sorted[0]] + inserted(sorted[1..], new)
}

pub spec fn is_in_order(fragments: [Fragment]) -> Bool {
  every j in 0..fragments.size {
    every i in 0..j { rank(fragments[i].depth) <= rank(fragments[j].depth) }
  }
}

// Positive floats are in the same order as their bits.
pub spec fn rank(depth: F32) -> Int { Int(depth.bits()) }

pub spec fn in_pixel(fragments: [Fragment], pixel: Int) -> [Fragment] {
  fragments.filter(each => each.pixel == pixel)
}

// Returns the fragments as they'd be if each were seen by itself, in pixel 0.
pub spec fn without_pixels(fragments: [Fragment]) -> [Fragment] {
  fragments.map(each => Fragment { ..each, pixel: 0 })
}

// No fragment is lost or repeated, and none is put in front of a nearer one.
pub proof fn nearer_is_in_front(fragments: [Fragment]) {
  require every each in fragments { each.depth > 0.0 }

  spec sorted = nearest_first(fragments)
  claim is_permutation(sorted, fragments)
  claim every j in 0..sorted.size {
    every i in 0..j { sorted[i].depth <= sorted[j].depth }
  }

  sorting_keeps_all(fragments)
}

// The order in which a pixel gets its fragments doesn't matter, unless two have the same depth.
pub proof fn listing_order_is_ignored(a: [Fragment], b: [Fragment], background: Rgb) {
  require is_permutation(a, b)
  require every one in b {
    every other in b { one.depth != other.depth or identical(one, other) }
  }

  require every each in b { each.depth > 0.0 }

  claim identical(blended(a, background), blended(b, background))

  sorting_keeps_all(b)
  permutation_sorted(nearest_first(a), nearest_first(b), (x, y) => rank(x.depth) < rank(y.depth))
}
