// Lemmas about putting fragments in order.

part of blend

// Where `inserted` puts a fragment.
spec fn place(sorted: [Fragment], new: Fragment) -> Int {
  claim 0 <= result <= sorted.size
  claim identical(inserted(sorted, new), sorted[..result] + [new] + sorted[result..])
  claim every i in 0..result { rank(sorted[i].depth) <= rank(new.depth) }
  claim result == sorted.size or rank(new.depth) < rank(sorted[result].depth)

  if sorted.size == 0 or rank(new.depth) < rank(sorted[0].depth) { return 0 }
  1 + place(sorted[1..], new)
}

// Where each item of `nearest_first(fragments)` came from.
spec fn sources(fragments: [Fragment]) -> [Int] {
  spec sorted = nearest_first(fragments)

  claim result.size == fragments.size
  claim every i in 0..result.size {
    0 <= result[i] < fragments.size and identical(sorted[i], fragments[result[i]])
  }

  claim every j in 0..result.size {
    every i in 0..j {
      result[i] < result[j] or rank(sorted[i].depth) < rank(sorted[j].depth)
    }
  }

  if fragments.size == 0 { return [] }
  last = fragments.size - 1
  earlier = sources(fragments[..last])
  at = place(nearest_first(fragments[..last]), fragments[last])
  earlier[..at] + [last] + earlier[at..]
}

// A stable sort by rank gives `nearest_first`.
pub proof fn sorting_agrees(sorted: [Fragment], fragments: [Fragment]) {
  require sorted.sorted((a, b) => rank(a.depth) < rank(b.depth))
  require keeps_ties(sorted, fragments, (a, b) => rank(a.depth) < rank(b.depth))

  claim identical(sorted, nearest_first(fragments))

  ours = nearest_first(fragments)
  keeps_ties_by_indexes(
    ours,
    fragments,
    sources(fragments),
    (a, b) => rank(a.depth) < rank(b.depth),
  )
  stable_sorts_agree(sorted, ours, fragments, (a, b) => rank(a.depth) < rank(b.depth))
}

proof fn sorting_keeps_all(fragments: [Fragment]) {
  claim is_permutation(nearest_first(fragments), fragments)

  keeps_ties_by_indexes(
    nearest_first(fragments),
    fragments,
    sources(fragments),
    (a, b) => rank(a.depth) < rank(b.depth),
  )
}

pub proof fn filter_inserted(sorted: [Fragment], new: Fragment, keep: fn(Fragment) -> Bool) {
  require is_in_order(sorted)

  claim identical(
    inserted(sorted, new).filter(keep),
    if keep(new) { inserted(sorted.filter(keep), new) } else { sorted.filter(keep) },
  )

  if sorted.size > 0 { filter_inserted(sorted[1..], new, keep) }
}

pub proof fn in_play_keeps_partial(sorted: [Fragment]) {
  claim identical(
    in_play(sorted).filter(each => not each.is_solid()),
    sorted.filter(each => not each.is_solid()),
  )

  if sorted.size > 0 { in_play_keeps_partial(sorted[1..]) }
}

pub proof fn in_play_by_first_solid(sorted: [Fragment]) {
  claim identical(
    in_play(sorted),
    if sorted.find_where(each => each.is_solid()) is some(first) {
      sorted[..first + 1] + sorted[first + 1..].filter(each => not each.is_solid())
    } else {
      sorted
    },
  )

  if sorted.size > 0 { in_play_by_first_solid(sorted[1..]) }
}

proof fn stacking_apart(sorted: [Fragment], spot: Spot, background: Rgb) {
  require are_apart(sorted)

  claim identical(stacked(settled(in_play(sorted), spot), background), stacked(sorted, background))
  claim every each in in_play(sorted) {
    any other in sorted { identical(each, other) }
  }

  if sorted.size > 0 { stacking_apart(sorted[1..], spot, background) }
}

pub proof fn one_alone(fragment: Fragment, spot: Spot, background: Rgb) {
  claim identical(blended([fragment], spot, background), fragment.over(background))
}

pub proof fn two_apart(first: Fragment, last: Fragment, spot: Spot, background: Rgb) {
  require not first.is_close_to(last),
    not last.is_close_to(first),
    first.depth > 0.0,
    last.depth > 0.0

  claim identical(
    blended([first, last], spot, background),
    if last.depth < first.depth {
      last.over(first.over(background))
    } else {
      first.over(last.over(background))
    },
  )

  depths_decide_when_apart([first, last], spot, background)
}
