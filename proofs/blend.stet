// Lemmas about putting fragments in order.

part of blend

// Where `inserted` puts a fragment.
spec fn place(sorted: [Fragment], new: Fragment) -> Int {
  claim 0 <= result <= sorted.size
  claim identical(inserted(sorted, new), sorted[..result] + [new] + sorted[result..])
  claim every i in 0..result { rank(sorted[i].depth) <= rank(new.depth) }
  claim result == sorted.size or rank(new.depth) < rank(sorted[result].depth)

  if sorted.size == 0 or rank(new.depth) < rank(sorted[0].depth) { return 0 }
  1 + place(sorted[1..], new)
}

// Where each item of `nearest_first(fragments)` came from.
spec fn sources(fragments: [Fragment]) -> [Int] {
  spec sorted = nearest_first(fragments)

  claim result.size == fragments.size
  claim every i in 0..result.size {
    0 <= result[i] < fragments.size and identical(sorted[i], fragments[result[i]])
  }

  claim every j in 0..result.size {
    every i in 0..j {
      result[i] < result[j] or rank(sorted[i].depth) < rank(sorted[j].depth)
    }
  }

  if fragments.size == 0 { return [] }
  last = fragments.size - 1
  earlier = sources(fragments[..last])
  at = place(nearest_first(fragments[..last]), fragments[last])
  earlier[..at] + [last] + earlier[at..]
}

// A stable sort by rank gives `nearest_first`.
pub proof fn sorting_agrees(sorted: [Fragment], fragments: [Fragment]) {
  require sorted.sorted((a, b) => rank(a.depth) < rank(b.depth))
  require keeps_ties(sorted, fragments, (a, b) => rank(a.depth) < rank(b.depth))

  claim identical(sorted, nearest_first(fragments))

  ours = nearest_first(fragments)
  keeps_ties_by_indexes(
    ours,
    fragments,
    sources(fragments),
    (a, b) => rank(a.depth) < rank(b.depth),
  )
  stable_sorts_agree(sorted, ours, fragments, (a, b) => rank(a.depth) < rank(b.depth))
}

proof fn sorting_keeps_all(fragments: [Fragment]) {
  claim is_permutation(nearest_first(fragments), fragments)

  keeps_ties_by_indexes(
    nearest_first(fragments),
    fragments,
    sources(fragments),
    (a, b) => rank(a.depth) < rank(b.depth),
  )
}

pub proof fn filter_inserted(sorted: [Fragment], new: Fragment, keep: fn(Fragment) -> Bool) {
  require is_in_order(sorted)

  claim identical(
    inserted(sorted, new).filter(keep),
    if keep(new) { inserted(sorted.filter(keep), new) } else { sorted.filter(keep) },
  )

  if sorted.size > 0 { filter_inserted(sorted[1..], new, keep) }
}

// Sorting a band's fragments sorts each pixel's.
pub proof fn sorting_each_pixel(fragments: [Fragment], pixel: Int) {
  claim identical(
    in_pixel(nearest_first(fragments), pixel),
    nearest_first(in_pixel(fragments, pixel)),
  )

  if fragments.size > 0 {
    last = fragments.size - 1
    sorting_each_pixel(fragments[..last], pixel)
    filter_inserted(nearest_first(fragments[..last]), fragments[last], each => each.pixel == pixel)
  }
}

pub proof fn pixels_are_ignored(fragments: [Fragment], background: Rgb) {
  claim identical(blended(without_pixels(fragments), background), blended(fragments, background))

  sorting_ignores_pixels(fragments)
  stacking_ignores_pixels(nearest_first(fragments), background)
}

proof fn sorting_ignores_pixels(fragments: [Fragment]) {
  claim identical(
    nearest_first(without_pixels(fragments)),
    without_pixels(nearest_first(fragments)),
  )

  if fragments.size > 0 {
    last = fragments.size - 1
    sorting_ignores_pixels(fragments[..last])
    inserting_ignores_pixels(nearest_first(fragments[..last]), fragments[last])
  }
}

proof fn inserting_ignores_pixels(sorted: [Fragment], new: Fragment) {
  claim identical(
    inserted(without_pixels(sorted), Fragment { ..new, pixel: 0 }),
    without_pixels(inserted(sorted, new)),
  )

  if sorted.size > 0 { inserting_ignores_pixels(sorted[1..], new) }
}

proof fn stacking_ignores_pixels(sorted: [Fragment], background: Rgb) {
  claim identical(stacked(without_pixels(sorted), background), stacked(sorted, background))

  if sorted.size > 0 { stacking_ignores_pixels(sorted[1..], background) }
}
