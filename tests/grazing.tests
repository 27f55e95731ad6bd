// Shows where a cable stops keeping its strength as it comes down to the deck. A pixel has only
// one depth, and has to stay as it was if that's in front of the cable, even where the cable
// passes over the deck through the top of that pixel.

import cables { Cable }
import shading { white }
import vectors { vec3 }
import ./support { column_sum, drawn }
import ./tracer { Lens }

const width = 40
const height = 64
const diameter = 0.01

// Looks down at a level deck from 2,000 units away, where a pixel is 1 unit across.
fn looking_down(degrees: F64) -> Lens {
  ahead = vec3(0.0, -degrees.to_radians().sin(), -degrees.to_radians().cos())
  right = vec3(1.0, 0.0, 0.0)
  up = right.cross(ahead)
  Lens { eye: ahead * -2000.0, right, up, ahead, width, height, focal_length: 2000.0 }
}

// Returns a level cable that's `clearance` pixels above the deck, and has that slope on screen.
fn over_deck(lens: Lens, clearance: F64, slope: F64, shift: F64) -> Cable {
  middle = vec3(shift, clearance, 0.0)
  half = vec3(1.0, 0.0, slope / lens.up.z) * 24.0
  Cable { start: middle - half, end: middle + half, sag: 0.0, diameter, color: white }
}

// Returns the share of its strength in the open that the cable keeps in each column.
fn shares_kept(lens: Lens, cable: Cable) -> List<F64> {
  deck = lens.deck(vec3(0.0, 0.0, 0.0), vec3(0.0, 1.0, 0.0))
  (over, open) = (drawn([cable], lens.camera(), depths: deck), drawn([cable], lens.camera()))
  List.filled_by(width, column => {
    F64(column_sum(over, column, width).r) / F64(column_sum(open, column, width).r)
  })
}

test "a cable that clears the deck by a pixel and a quarter keeps all of its strength" (
  tilt: i8,
  shift: u8,
) {
  lens = looking_down(each(6.0, 30.0, 70.0))
  slope = F64(tilt) / 128.0

  // The clearance is measured at right angles to the cable.
  cable = over_deck(lens, 1.25 * slope.hypot(1.0), slope, F64(shift) / 256.0)
  expect shares_kept(lens, cable).all(share => share == 1.0)
}

test "a lower one loses just its share of each pixel whose center is on the deck in front of it" {
  lens = looking_down(each(2.0, 6.0, 30.0))
  clearance = each(0.1, 0.4, 0.8)
  cable = over_deck(lens, clearance, 0.031, 0.3)
  (from, to) = (lens.place(cable.start), lens.place(cable.end))
  shares = shares_kept(lens, cable)

  // This far below the cable on screen, the deck comes in front of it.
  limit = clearance / lens.up.y
  for column, share in shares {
    // The ribbon is shared by two pixels, and the lower one's center is this far below it.
    y = from.y + (to.y - from.y) * (F64(column) + 0.5 - from.x) / (to.x - from.x)
    below = (y - 0.5).ceil() + 0.5 - y
    if below < limit - 0.01 { expect share.is_near(1.0, 0.01) }
    if below > limit + 0.01 { expect share.is_near(below, 0.01) }
  }

  // So it pulses as it crosses the rows, but it never breaks.
  expect shares.all(share => share > clearance - 0.01)
  expect shares.any(share => share < limit + 0.05) and shares.any(share => share == 1.0)
}

test "a cable under the deck shows only in pixels whose centers are on the deck behind it" {
  lens = looking_down(each(2.0, 6.0, 30.0))
  cover = each(0.1, 0.4, 0.8)
  shares = shares_kept(lens, over_deck(lens, -cover, 0.031, 0.3))
  expect shares.all(share => share < 1.0 - cover + 0.01)
  expect shares_kept(lens, over_deck(lens, -1.25, 0.031, 0.3)).all(share => share == 0.0)
}
