// How a change to the list of marks changes each pixel's runs.

part of stroke

spec fn is_latest(marks: [Mark], slot: Int) -> Bool {
  0 <= slot < marks.size and every i in slot + 1..marks.size { marks[i].pixel != marks[slot].pixel }
}

proof fn unmarked_has_none(marks: [Mark], pixel: Int) {
  require every mark in marks { mark.pixel != pixel }

  claim runs_among(marks, pixel).size == 0
}

proof fn splitting_at(marks: [Mark], slot: Int, pixel: Int) {
  require 0 <= slot < marks.size

  claim identical(
    runs_among(marks, pixel),
    runs_among(marks[..slot], pixel)
      + (if marks[slot].pixel == pixel { [marks[slot].run] } else { [] })
      + runs_among(marks[slot + 1..], pixel),
  )
}

proof fn latest_is_last(marks: [Mark], slot: Int) {
  require is_latest(marks, slot)

  spec pixel = marks[slot].pixel
  claim identical(runs_among(marks, pixel), runs_among(marks[..slot], pixel) + [marks[slot].run])
}

proof fn editing_latest(before: [Mark], after: [Mark], slot: Int) {
  require is_latest(before, slot), after.size == before.size
  require identical(after, before.with_item_at(slot, after[slot]))
  require after[slot].pixel == before[slot].pixel

  spec pixel = before[slot].pixel
  claim identical(runs_among(after, pixel), runs_among(before[..slot], pixel) + [after[slot].run])
  claim every other: Int {
    other == pixel or identical(runs_among(after, other), runs_among(before, other))
  } by {
    splitting_at(before, slot, other)
  }
}
