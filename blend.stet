// What it means to blend a pixel's layers in depth order. layers.stet does the work, and is proved
// to give these colors.

import shading { Rgb }
import ./contact { overturned }
import ./layer { Layer }
import ./lighting { mixed }
import ./run { Spot }

part proofs/blend

// A layer is compared with this many of those behind it. Comparing each with all of the others
// would take hours where 100,000 cables meet.
pub const most_neighbors = 8

// Returns a layer's color, once it's tinted by any of those behind it that are really in front.
// That gives the picture that swapping them would, and can go just part of the way.
pub inline fn tinted(top: Layer, behind: [Layer], spot: Spot) -> Rgb {
  claim never panics
  claim if behind.all(other => not top.is_close_to(other)) { identical(result, top.color) }

  var color = top.color
  for other in reverse behind {
    if top.is_close_to(other) {
      share = overturned(top, other, spot) * F64(other.coverage)
      if share > 0.0 { color = mixed(other.color, color, share) }
    }
  }

  color
}

// Returns the color of a pixel that has these layers over its background.
pub spec fn blended(layers: [Layer], spot: Spot, background: Rgb) -> Rgb {
  stacked(settled(in_play(nearest_first(layers)), spot), background)
}

// Puts each layer over all of those that come after it.
pub spec fn stacked(layers: [Layer], background: Rgb) -> Rgb {
  if layers.size == 0 { return background }

  top = layers[0]
  if top.coverage >= 1.0 { return top.color }
  stacked(layers[1..], background) * (1.0 - top.coverage) + top.color * top.coverage
}

// Leaves out each solid layer but the first. Two that both fill the pixel have their depths at
// the same place, so those are in the right order.
pub spec fn in_play(sorted: [Layer]) -> [Layer] {
  if sorted.size == 0 { return [] }
  if sorted[0].is_solid() {
    return [sorted[0]] + sorted[1..].filter(each => not each.is_solid())
  }

  [sorted[0]] + in_play(sorted[1..])
}

// Tints each layer with those just behind it, from back to front.
pub spec fn settled(sorted: [Layer], spot: Spot) -> [Layer] {
  claim result.size == sorted.size
  claim every at, each in result { identical(each, Layer { ..sorted[at], color: each.color }) }

  if sorted.size == 0 { return [] }

  behind = settled(sorted[1..], spot)
  color = tinted(sorted[0], behind[..min(most_neighbors, behind.size)], spot)
  [Layer { ..sorted[0], color }] + behind
}

// Of two layers at the same depth, the one that came first stays first.
pub spec fn nearest_first(layers: [Layer]) -> [Layer] {
  claim result.size == layers.size
  claim is_in_order(result)

  if layers.size == 0 { return [] }
  inserted(nearest_first(layers[..layers.size - 1]), layers[layers.size - 1])
}

pub spec fn inserted(sorted: [Layer], new: Layer) -> [Layer] {
  claim result.size == sorted.size + 1
  claim every each in result {
    identical(each, new) or any other in sorted { identical(each, other) }
  }

  claim if is_in_order(sorted) { is_in_order(result) }

  if sorted.size == 0 or rank(new.depth) < rank(sorted[0].depth) { return [new] + sorted }
  [sorted[0]] + inserted(sorted[1..], new)
}

pub spec fn is_in_order(layers: [Layer]) -> Bool {
  every j in 0..layers.size {
    every i in 0..j { rank(layers[i].depth) <= rank(layers[j].depth) }
  }
}

// Positive floats are in the same order as their bits.
pub spec fn rank(depth: F32) -> Int { Int(depth.bits()) }

// No layer is lost or repeated, and none is put in front of a nearer one.
pub proof fn nearer_is_in_front(layers: [Layer]) {
  require every each in layers { each.depth > 0.0 }

  spec sorted = nearest_first(layers)
  claim is_permutation(sorted, layers)
  claim every j in 0..sorted.size {
    every i in 0..j { sorted[i].depth <= sorted[j].depth }
  }

  sorting_keeps_all(layers)
}

// Unless two layers are close, each is just put over those that are deeper.
pub proof fn depths_decide_when_apart(layers: [Layer], spot: Spot, background: Rgb) {
  require are_apart(nearest_first(layers))

  claim identical(blended(layers, spot, background), stacked(nearest_first(layers), background))

  stacking_apart(nearest_first(layers), spot, background)
}

pub spec fn are_apart(sorted: [Layer]) -> Bool {
  every j in 0..sorted.size {
    every i in 0..j { not sorted[i].is_close_to(sorted[j]) }
  }
}

// The order in which a pixel gets its layers doesn't matter, unless two have the same depth.
pub proof fn listing_order_is_ignored(a: [Layer], b: [Layer], spot: Spot, background: Rgb) {
  require is_permutation(a, b)
  require every one in b {
    every other in b { one.depth != other.depth or identical(one, other) }
  }

  require every each in b { each.depth > 0.0 }

  claim identical(blended(a, spot, background), blended(b, spot, background))

  sorting_keeps_all(b)
  permutation_sorted(nearest_first(a), nearest_first(b), (x, y) => rank(x.depth) < rank(y.depth))
}
