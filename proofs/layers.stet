// Why a pixel's chain has all that's needed of the layers that were added there.

part of layers

spec fn kept(links: [Link], pixel: Int) -> [Layer] {
  links.filter(link => link.pixel == pixel).map(link => link.layer)
}

spec fn nothing_in(pixel_count: Int) -> [[Layer]] {
  claim result.size == max(pixel_count, 0) and every each in result { each.size == 0 }

  if pixel_count <= 0 { [] } else { nothing_in(pixel_count - 1) + [[]] }
}

// Says that of the first `end` links, the pixel's last is the last of the first `count`.
spec fn is_latest(links: [Link], pixel: Int, count: Int, end: Int) -> Bool {
  0 <= count <= end <= links.size
    and (count == 0 or links[count - 1].pixel == pixel)
    and every at in count..end { links[at].pixel != pixel }
}

spec fn stands_for(chain: [Layer], added: [Layer]) -> Bool {
  identical(in_play(nearest_first(chain)), in_play(nearest_first(added)))
}

proof fn last_link(links: [Link], pixel: Int, count: Int, end: Int) {
  require is_latest(links, pixel, count, end)

  claim identical(
    kept(links[..end], pixel),
    if count == 0 { [] } else { kept(links[..count - 1], pixel) + [links[count - 1].layer] },
  )
}

proof fn splitting_at(links: [Link], at: Int, pixel: Int) {
  require 0 <= at < links.size

  claim identical(
    kept(links, pixel),
    kept(links[..at], pixel)
      + (if links[at].pixel == pixel { [links[at].layer] } else { [] })
      + kept(links[at + 1..], pixel),
  )
}

proof fn editing_latest(before: [Link], after: [Link], at: Int) {
  require 0 <= at < before.size == after.size
  require is_latest(before, before[at].pixel, at + 1, before.size)
  require identical(after, before.with_item_at(at, after[at])), after[at].pixel == before[at].pixel

  spec pixel = before[at].pixel
  claim identical(kept(before, pixel), kept(before[..at], pixel) + [before[at].layer])
  claim identical(kept(after, pixel), kept(before[..at], pixel) + [after[at].layer])
  claim every other: Int {
    other == pixel or identical(kept(after, other), kept(before, other))
  } by {
    splitting_at(before, at, other)
  }
}

proof fn adding_one(chain: [Layer], added: [Layer], new: Layer) {
  require stands_for(chain, added)

  claim stands_for(chain + [new], added + [new])
  claim if chain.size > 0 and new.is_solid() and chain[chain.size - 1].is_solid() {
    is_nearer = rank(new.depth) < rank(chain[chain.size - 1].depth)
    stands_for(if is_nearer { chain[..chain.size - 1] + [new] } else { chain }, added + [new])
  }

  inserting_in_play(nearest_first(chain), new)
  inserting_in_play(nearest_first(added), new)
  if chain.size > 0 and new.is_solid() and chain[chain.size - 1].is_solid() {
    (earlier, last) = (nearest_first(chain[..chain.size - 1]), chain[chain.size - 1])
    if rank(new.depth) < rank(last.depth) {
      inserting_either_first(earlier, last, new)
      inserting_hidden(earlier, new, last)
    } else {
      inserting_hidden(earlier, last, new)
    }
  }
}

// What's out of play stays so, whatever is added.
proof fn inserting_in_play(sorted: [Layer], new: Layer) {
  require is_in_order(sorted)

  claim identical(in_play(inserted(sorted, new)), in_play(inserted(in_play(sorted), new)))

  if sorted.size == 0 { return }

  (top, rest) = (sorted[0], sorted[1..])
  if rank(new.depth) < rank(top.depth) {
    blend.in_play_keeps_partial(sorted)
    in_play_twice(sorted)
    prove identical(inserted(in_play(sorted), new), [new] + in_play(sorted))
  } else if top.is_solid() {
    partial = rest.filter(each => not each.is_solid())
    blend.filter_inserted(rest, new, each => not each.is_solid())
    blend.filter_inserted(partial, new, each => not each.is_solid())
    prove identical(inserted(in_play(sorted), new), [top] + inserted(partial, new))
  } else {
    inserting_in_play(rest, new)
    prove identical(inserted(in_play(sorted), new), [top] + inserted(in_play(rest), new))
  }
}

proof fn in_play_twice(sorted: [Layer]) {
  claim identical(in_play(in_play(sorted)), in_play(sorted))

  if sorted.size > 0 { in_play_twice(sorted[1..]) }
}

proof fn inserting_either_first(sorted: [Layer], far: Layer, near: Layer) {
  require rank(near.depth) < rank(far.depth)

  claim identical(inserted(inserted(sorted, far), near), inserted(inserted(sorted, near), far))

  if sorted.size > 0 { inserting_either_first(sorted[1..], far, near) }
}

proof fn inserting_hidden(sorted: [Layer], near: Layer, far: Layer) {
  require is_in_order(sorted), near.is_solid(), far.is_solid(), rank(near.depth) <= rank(far.depth)

  claim identical(in_play(inserted(inserted(sorted, near), far)), in_play(inserted(sorted, near)))

  blend.filter_inserted(sorted, far, each => not each.is_solid())
  if sorted.size > 0 {
    inserting_hidden(sorted[1..], near, far)
    blend.filter_inserted(inserted(sorted[1..], near), far, each => not each.is_solid())
  }
}
