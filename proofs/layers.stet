// Why it's enough to keep a pixel's partial fragments, and the depth and color of its nearest
// solid one.

part of layers

spec fn is_solid(fragment: Fragment) -> Bool { fragment.coverage >= 1.0 }

// The fragments that come before the first solid one.
spec fn see_through(sorted: [Fragment]) -> [Fragment] {
  if sorted.size == 0 or is_solid(sorted[0]) { return [] }
  [sorted[0]] + see_through(sorted[1..])
}

// The color behind those.
spec fn base(sorted: [Fragment], background: Rgb) -> Rgb {
  if sorted.size == 0 { return background }
  if is_solid(sorted[0]) { sorted[0].color } else { base(sorted[1..], background) }
}

// And its depth.
spec fn base_depth(sorted: [Fragment]) -> F32 {
  if sorted.size == 0 { return F32.infinity() }
  if is_solid(sorted[0]) { sorted[0].depth } else { base_depth(sorted[1..]) }
}

spec fn up_to(fragments: [Fragment], depth: F32) -> [Fragment] {
  fragments.filter(each => rank(each.depth) <= rank(depth))
}

// Says that what's kept of a pixel is all that can show of the fragments that were added there.
spec fn stands_for(partial: [Fragment], solid_depth: F32, added: [Fragment]) -> Bool {
  identical(solid_depth, base_depth(nearest_first(added)))
    and identical(up_to(nearest_first(partial), solid_depth), see_through(nearest_first(added)))
}

proof fn stacking_splits(sorted: [Fragment], background: Rgb) {
  claim identical(
    stacked(sorted, background),
    stacked(see_through(sorted), base(sorted, background)),
  )

  if sorted.size > 0 { stacking_splits(sorted[1..], background) }
}

proof fn adding_one(
  partial: [Fragment],
  solid_depth: F32,
  added: [Fragment],
  new: Fragment,
  background: Rgb,
) {
  require stands_for(partial, solid_depth, added)
  require solid_depth > 0.0 and 0.0 < new.depth < F32.infinity()

  spec is_nearer = new.depth < solid_depth
  claim if not is_nearer { stands_for(partial, solid_depth, added + [new]) }
  claim if is_nearer and is_solid(new) { stands_for(partial, new.depth, added + [new]) }
  claim if is_nearer and not is_solid(new) {
    stands_for(partial + [new], solid_depth, added + [new])
  }

  claim identical(
    base(nearest_first(added + [new]), background),
    if is_nearer and is_solid(new) { new.color } else { base(nearest_first(added), background) },
  )

  if not is_nearer {
    inserting_behind(nearest_first(added), new, background)
  } else if is_solid(new) {
    inserting_solid(nearest_first(added), new, background)
    cutting_twice(nearest_first(partial), solid_depth, new.depth)
  } else {
    inserting_partial(nearest_first(added), new, background)
    blend.filter_inserted(
      nearest_first(partial),
      new,
      each => rank(each.depth) <= rank(solid_depth),
    )
  }
}

proof fn inserting_behind(sorted: [Fragment], new: Fragment, background: Rgb) {
  require is_in_order(sorted), rank(base_depth(sorted)) <= rank(new.depth) < rank(F32.infinity())

  claim identical(see_through(inserted(sorted, new)), see_through(sorted))
  claim identical(base(inserted(sorted, new), background), base(sorted, background))
  claim identical(base_depth(inserted(sorted, new)), base_depth(sorted))

  if sorted.size > 0 and not is_solid(sorted[0]) { inserting_behind(sorted[1..], new, background) }
}

proof fn inserting_solid(sorted: [Fragment], new: Fragment, background: Rgb) {
  require is_in_order(sorted), rank(new.depth) < rank(base_depth(sorted)), is_solid(new)

  claim identical(see_through(inserted(sorted, new)), up_to(see_through(sorted), new.depth))
  claim identical(base(inserted(sorted, new), background), new.color)
  claim identical(base_depth(inserted(sorted, new)), new.depth)

  if sorted.size > 0 and not is_solid(sorted[0]) { inserting_solid(sorted[1..], new, background) }
}

proof fn inserting_partial(sorted: [Fragment], new: Fragment, background: Rgb) {
  require rank(new.depth) < rank(base_depth(sorted)), not is_solid(new)

  claim identical(see_through(inserted(sorted, new)), inserted(see_through(sorted), new))
  claim identical(base(inserted(sorted, new), background), base(sorted, background))
  claim identical(base_depth(inserted(sorted, new)), base_depth(sorted))

  if sorted.size > 0 and not is_solid(sorted[0]) { inserting_partial(sorted[1..], new, background) }
}

proof fn cutting_twice(fragments: [Fragment], far: F32, near: F32) {
  require rank(near) <= rank(far)

  claim identical(up_to(up_to(fragments, far), near), up_to(fragments, near))
}
