// What it means to blend a pixel's layers in depth order. layers.stet does the work, and is proved
// to give these colors.

import shading { Rgb }
import ./contact { Body, Contact, overturned }
import ./lighting { mixed }
import ./run { Spot }

part proofs/blend

// A layer is compared with this many of those behind it. Comparing each with all of the others
// would take hours where 100,000 cables meet.
pub const most_neighbors = 8

// What one cable puts in one pixel. `reach` is its body's, which is too slow to fetch for each
// pair.
pub data Fragment {
  depth: F32,
  coverage: F32,
  color: Rgb,
  reach: F32 = 0.0,
  body: read Box<Body>? = none,
}

pub inline fn Fragment.is_solid(self) -> Bool { @coverage >= 1.0 }

pub inline fn Fragment.over(self, behind: Rgb) -> Rgb {
  if @is_solid() { @color } else { behind * (1.0 - @coverage) + @color * @coverage }
}

// Says that another fragment is no nearer, but is so little deeper that it could really be in
// front.
pub inline fn Fragment.is_close_to(self, other: Fragment) -> Bool {
  @depth <= other.depth and other.depth - other.reach < @depth + @reach
}

// Returns a fragment's color, once it's tinted by any of those behind it that are really in front.
// That gives the picture that swapping them would, and can go just part of the way.
pub inline fn tinted(top: Fragment, behind: [Fragment], spot: Spot) -> Rgb {
  claim never panics
  claim if behind.all(other => not top.is_close_to(other)) { identical(result, top.color) }

  var color = top.color
  for other in reverse behind {
    if top.is_close_to(other) and top.body is some(body) and other.body is some(other_body) {
      nearer = Contact { body, depth: top.depth, coverage: top.coverage }
      deeper = Contact { body: other_body, depth: other.depth, coverage: other.coverage }
      share = overturned(nearer, deeper, spot) * F64(other.coverage)
      if share > 0.0 { color = mixed(other.color, color, share) }
    }
  }

  color
}

// Returns the color of a pixel that has these fragments over its background.
pub spec fn blended(fragments: [Fragment], spot: Spot, background: Rgb) -> Rgb {
  stacked(settled(in_play(nearest_first(fragments)), spot), background)
}

// Puts each fragment over all of those that come after it.
pub spec fn stacked(fragments: [Fragment], background: Rgb) -> Rgb {
  if fragments.size == 0 { return background }

  top = fragments[0]
  if top.coverage >= 1.0 { return top.color }
  stacked(fragments[1..], background) * (1.0 - top.coverage) + top.color * top.coverage
}

// Leaves out each solid fragment but the first. Two that both fill the pixel have their depths at
// the same place, so those are in the right order.
pub spec fn in_play(sorted: [Fragment]) -> [Fragment] {
  if sorted.size == 0 { return [] }
  if sorted[0].is_solid() {
    return [sorted[0]] + sorted[1..].filter(each => not each.is_solid())
  }

  [sorted[0]] + in_play(sorted[1..])
}

// Tints each fragment with those just behind it, from back to front.
pub spec fn settled(sorted: [Fragment], spot: Spot) -> [Fragment] {
  claim result.size == sorted.size
  claim every at, each in result {
    identical(each, Fragment { ..sorted[at], color: each.color })
  }

  if sorted.size == 0 { return [] }

  behind = settled(sorted[1..], spot)
  color = tinted(sorted[0], behind[..min(most_neighbors, behind.size)], spot)
  [Fragment { ..sorted[0], color }] + behind
}

// Of two fragments at the same depth, the one that came first stays first.
pub spec fn nearest_first(fragments: [Fragment]) -> [Fragment] {
  claim result.size == fragments.size
  claim is_in_order(result)

  if fragments.size == 0 { return [] }
  inserted(nearest_first(fragments[..fragments.size - 1]), fragments[fragments.size - 1])
}

pub spec fn inserted(sorted: [Fragment], new: Fragment) -> [Fragment] {
  claim result.size == sorted.size + 1
  claim every each in result {
    identical(each, new) or any other in sorted { identical(each, other) }
  }

  claim if is_in_order(sorted) { is_in_order(result) }

  if sorted.size == 0 or rank(new.depth) < rank(sorted[0].depth) { return [new] + sorted }
  [sorted[0]] + inserted(sorted[1..], new)
}

pub spec fn is_in_order(fragments: [Fragment]) -> Bool {
  every j in 0..fragments.size {
    every i in 0..j { rank(fragments[i].depth) <= rank(fragments[j].depth) }
  }
}

// Positive floats are in the same order as their bits.
pub spec fn rank(depth: F32) -> Int { Int(depth.bits()) }

// No fragment is lost or repeated, and none is put in front of a nearer one.
pub proof fn nearer_is_in_front(fragments: [Fragment]) {
  require every each in fragments { each.depth > 0.0 }

  spec sorted = nearest_first(fragments)
  claim is_permutation(sorted, fragments)
  claim every j in 0..sorted.size {
    every i in 0..j { sorted[i].depth <= sorted[j].depth }
  }

  sorting_keeps_all(fragments)
}

// Unless two fragments are close, each is just put over those that are deeper.
pub proof fn depths_decide_when_apart(fragments: [Fragment], spot: Spot, background: Rgb) {
  require are_apart(nearest_first(fragments))

  claim identical(
    blended(fragments, spot, background),
    stacked(nearest_first(fragments), background),
  )

  stacking_apart(nearest_first(fragments), spot, background)
}

pub spec fn are_apart(sorted: [Fragment]) -> Bool {
  every j in 0..sorted.size {
    every i in 0..j { not sorted[i].is_close_to(sorted[j]) }
  }
}

// The order in which a pixel gets its fragments doesn't matter, unless two have the same depth.
pub proof fn listing_order_is_ignored(a: [Fragment], b: [Fragment], spot: Spot, background: Rgb) {
  require is_permutation(a, b)
  require every one in b {
    every other in b { one.depth != other.depth or identical(one, other) }
  }

  require every each in b { each.depth > 0.0 }

  claim identical(blended(a, spot, background), blended(b, spot, background))

  sorting_keeps_all(b)
  permutation_sorted(nearest_first(a), nearest_first(b), (x, y) => rank(x.depth) < rank(y.depth))
}
