// A run keeps just one sample. This looks again at all of its segments, for a pixel that needs
// more.

import ./coverage { larger, smaller }
import ./run { Run, Spot }
import ./segment { Sample, Segment }
import ./strand { Part }

// Neighbors that differ by less than this angle, which is 15 degrees, look about the same.
const least_bend: F32 = 0.26

// Rounding alone can put this angle between the segments of a straight cable.
const straight_angle: F32 = 1e-6

// A run, with its strand's parts and the pixel that it's in.
pub data Sighting { run: Run, parts: [Part], spot: Spot }
  where run.first_segment <= run.last_segment < parts.size

// A place in the pixel, and the segment that shows there. That stands for those from `first` to
// `last`, and the place for `size` of the pixel's width.
pub data Look { segment: Size, first: Size, last: Size, column: F32, row: F32, size: F64 = 1.0 }

pub inline fn Sighting.column(self) -> F32 { F32(@spot.column) }
pub inline fn Sighting.row(self) -> F32 { F32(@spot.row) }

pub spec fn Sighting.has(self, segment: Int) -> Bool {
  @run.first_segment <= segment <= @run.last_segment
}

pub inline fn Sighting.first(self) -> read Segment { @parts[@run.first_segment].segment }
pub inline fn Sighting.last(self) -> read Segment { @parts[@run.last_segment].segment }

// Returns whether the run's segments are too far out of line for one to stand for the rest.
//
// The picture alone can't tell. A bend toward the eye looks straight, but can hide part of the
// tube. And a ray that's nearly along two segments can come at one from above and the other from
// below, however slight the bend. So the bend is measured against the ray's own angle too.
pub inline fn Sighting.is_bent(self) -> Bool {
  if @run.first_segment == @run.last_segment { return false }

  through = @first().grid.through(@column(), @row())
  (one, other) = (@first().capsule.axis, @last().capsule.axis)
  aside = smaller(through.cross(one).length_squared(), through.cross(other).length_squared())
  most = least_bend * least_bend
  is_in_line = (@first().appearance.across - @last().appearance.across).length_squared() <= most
    and (one - other).length_squared() * through.length_squared()
      <= larger(aside * most, straight_angle * straight_angle)

  not is_in_line
}

// Returns whether the run's last segment is its nearer end.
pub inline fn Sighting.comes_nearer(self) -> Bool {
  @last().capsule.is_nearer_than(@first().capsule)
}

// A run that recedes from the eye can be a tube at one end and a thin ribbon at the other.
pub fn Sighting.greatest_width(self) -> F32 {
  var width: F32 = 0.0
  for part in @parts[@run.first_segment..@run.last_segment + 1] {
    segment = part.segment
    approach = segment.capsule.approach(segment.grid.through(@column(), @row()))
    width = max(width, segment.width_at(segment.capsule.closest_point(approach)))
  }

  width
}

// Along a gentle curve, any of the segments can stand for the rest.
pub inline fn Sighting.look_at_all(self, segment: Size) -> Look {
  Look {
    segment,
    first: @run.first_segment,
    last: @run.last_segment,
    column: @column(),
    row: @row(),
  }
}

// In a bend a segment only stands for its neighbors, or one that's seen end on would stand for all.
pub inline fn Sighting.look_at(self, segment: Size) -> Look {
  proved require @has(segment)

  (first, last) = (max(segment - 1, @run.first_segment), min(segment + 1, @run.last_segment))
  Look { segment, first, last, column: @column(), row: @row() }
}

// Returns the segment whose sample the run kept.
pub fn Sighting.sampled_segment(self) -> Size {
  claim @has(result)

  for number in @run.first_segment..@run.last_segment {
    if @parts[number].sample(@spot.column, @spot.row) == @run.sample { return number }
  }

  @run.last_segment
}

// Returns the segment that the cut face is in at the given place, if the near plane cuts the tube
// there. Any segment within a radius of the cut is cut too, so it's the one with the closest axis.
pub inline fn Sighting.cut_segment(self, column: F32, row: F32) -> Size? {
  claim if result is some(number) { @has(number) }

  var closest: Size? = none, least = F32.infinity()
  for number in @run.first_segment..@run.last_segment + 1 {
    if cut_at(@parts[number].segment, column, row) is some(gap) and gap < least {
      (closest, least) = (number, gap)
    }
  }

  closest
}

// Returns the segment that shows where a ray has met one. That's the same one, unless it's cut.
pub inline fn Sighting.segment_shown(self, met: Size, column: F32, row: F32) -> Size {
  proved require @has(met)

  claim @has(result)

  if cut_at(@parts[met].segment, column, row) is none { return met }
  @cut_segment(column, row) else met
}

// If the near plane cuts a segment at the given place, returns the square of that point's distance
// from the axis.
inline fn cut_at(segment: Segment, column: F32, row: F32) -> F32? {
  if not segment.may_be_cut { return none }

  point = segment.grid.through(column, row) * segment.near
  if segment.capsule.contains(point) { segment.capsule.gap_squared(point) } else { none }
}
