// Lemmas about putting layers in order.

part of blend

// Where `inserted` puts a layer.
spec fn insertion_index(sorted: [Layer], new: Layer) -> Int {
  claim 0 <= result <= sorted.size
  claim identical(inserted(sorted, new), sorted[..result] + [new] + sorted[result..])
  claim every i in 0..result { rank(sorted[i].depth) <= rank(new.depth) }
  claim result == sorted.size or rank(new.depth) < rank(sorted[result].depth)

  if sorted.size == 0 or rank(new.depth) < rank(sorted[0].depth) { return 0 }
  1 + insertion_index(sorted[1..], new)
}

// Where each item of `nearest_first(layers)` came from.
spec fn sources(layers: [Layer]) -> [Int] {
  spec sorted = nearest_first(layers)

  claim result.size == layers.size
  claim every i in 0..result.size {
    0 <= result[i] < layers.size and identical(sorted[i], layers[result[i]])
  }

  claim every j in 0..result.size {
    every i in 0..j {
      result[i] < result[j] or rank(sorted[i].depth) < rank(sorted[j].depth)
    }
  }

  if layers.size == 0 { return [] }
  last = layers.size - 1
  earlier = sources(layers[..last])
  at = insertion_index(nearest_first(layers[..last]), layers[last])
  earlier[..at] + [last] + earlier[at..]
}

// A stable sort by rank gives `nearest_first`.
pub proof fn sorting_agrees(sorted: [Layer], layers: [Layer]) {
  require sorted.sorted((a, b) => rank(a.depth) < rank(b.depth))
  require keeps_ties(sorted, layers, (a, b) => rank(a.depth) < rank(b.depth))

  claim identical(sorted, nearest_first(layers))

  ours = nearest_first(layers)
  keeps_ties_by_indexes(ours, layers, sources(layers), (a, b) => rank(a.depth) < rank(b.depth))
  stable_sorts_agree(sorted, ours, layers, (a, b) => rank(a.depth) < rank(b.depth))
}

proof fn sorting_keeps_all(layers: [Layer]) {
  claim is_permutation(nearest_first(layers), layers)

  keeps_ties_by_indexes(
    nearest_first(layers),
    layers,
    sources(layers),
    (a, b) => rank(a.depth) < rank(b.depth),
  )
}

pub proof fn filter_inserted(sorted: [Layer], new: Layer, keep: fn(Layer) -> Bool) {
  require is_in_order(sorted)

  claim identical(
    inserted(sorted, new).filter(keep),
    if keep(new) { inserted(sorted.filter(keep), new) } else { sorted.filter(keep) },
  )

  if sorted.size > 0 { filter_inserted(sorted[1..], new, keep) }
}

pub proof fn in_play_keeps_partial(sorted: [Layer]) {
  claim identical(
    in_play(sorted).filter(each => not each.is_solid()),
    sorted.filter(each => not each.is_solid()),
  )

  if sorted.size > 0 { in_play_keeps_partial(sorted[1..]) }
}

pub proof fn in_play_by_first_solid(sorted: [Layer]) {
  claim identical(
    in_play(sorted),
    if sorted.find_where(each => each.is_solid()) is some(first) {
      sorted[..first + 1] + sorted[first + 1..].filter(each => not each.is_solid())
    } else {
      sorted
    },
  )

  if sorted.size > 0 { in_play_by_first_solid(sorted[1..]) }
}

proof fn stacking_apart(sorted: [Layer], spot: Spot, background: Rgb) {
  require are_apart(sorted)

  claim identical(stacked(settled(in_play(sorted), spot), background), stacked(sorted, background))
  claim every each in in_play(sorted) {
    any other in sorted { identical(each, other) }
  }

  if sorted.size > 0 { stacking_apart(sorted[1..], spot, background) }
}

pub proof fn one_alone(layer: Layer, spot: Spot, background: Rgb) {
  claim identical(blended([layer], spot, background), layer.over(background))
}

pub proof fn two_apart(first: Layer, last: Layer, spot: Spot, background: Rgb) {
  require not first.is_close_to(last),
    not last.is_close_to(first),
    first.depth > 0.0,
    last.depth > 0.0

  claim identical(
    blended([first, last], spot, background),
    if last.depth < first.depth {
      last.over(first.over(background))
    } else {
      first.over(last.over(background))
    },
  )

  depths_decide_when_apart([first, last], spot, background)
}
