import shading { white }
import vectors { vec3 }
import ./body { Body }
import ./camera { Vec3 }
import ./curve { Cable, Piece }
import ./outline { Outline }
import ./probe { Finding }
import ./run { Spot }
import ./segment { Segment }
import ./strand { Part }
import ./tests/support { down, level_view }

// At a depth of 1,000 a pixel is 1 unit across, and pixel (10, 10) is on the view's axis.
fn part(start: Vec3, end: Vec3, radius: F64) -> Part {
  camera = level_view(21, 21, 1000.0)
  piece = Piece { start, end, radius }
  cable = Cable { start, end, sag: 0.0, diameter: 2.0 * radius, color: white }
  Part {
    segment: Segment(piece, camera, vec3(0.0, 0.0, 1.0)),
    outline: Outline(piece, camera),
    body: Box.of(Body(piece, cable, camera, down)),
  }
}

fn upright(x: F64, depth: F64, radius: F64 = 2.0) -> Part {
  part(vec3(x, -9.0, depth), vec3(x, 9.0, depth), radius)
}

// Returns what each of the parts' runs covers of pixel (10, 10).
fn coverages(parts: [Part], background_depth: F32 = F32.infinity()) -> List<F32> {
  var stroke = Stroke(1)
  for number, each in parts { stroke.add(0, number, each.sample(10, 10), background_depth) }
  spot = Spot { column: 10, row: 10, depth: background_depth }
  sightings = stroke.marks.map(mark => Sighting { run: mark.run, parts, spot })
  expect sightings.all(is_folded)
  sightings.map(sighting => folded_sample(sighting).coverage)
}

// Where two edges just meet, each covers half of the beams there, which leaves a 64th of the pixel.
fn are_near(found: [F32], nearer: F32, farther: F32) -> Bool {
  found.size == 2
    and found[0].is_near(nearer, 1e-5)
    and ((found[1] - farther) * (1.0 - nearer)).abs() <= 1.0 / 64.0 + 1e-3
}

fn elsewhere() -> Part { upright(8.0, 1000.0) }

test "where two sides fill a pixel between them, the farther takes all that the nearer leaves" {
  (near, far) = (upright(-2.25, 1000.0), upright(1.75, 1001.0))
  expect are_near(coverages([near, elsewhere(), far]), 0.25, 1.0)
  expect are_near(coverages([far, elsewhere(), near]).reversed(), 0.25, 1.0)
  expect coverages([near, elsewhere(), upright(1.68, 1002.0)])[1] == 1.0
}

test "of two sides at the same depth, the first is in front" {
  expect are_near(coverages([upright(-2.0, 1000.0), elsewhere(), upright(2.0, 1000.0)]), 0.5, 1.0)
}

test "a side that's behind the other adds nothing" {
  found = coverages([upright(2.0, 1000.0), elsewhere(), upright(2.0, 1001.0)])
  expect found.size == 2 and found[0].is_near(0.5, 1e-5) and found[1].is_near(0.0, 1e-5)
}

test "the inside of a square corner is three quarters covered, unless an arm is hidden" {
  corner = vec3(2.0, 2.0, 1000.0)
  arms = [part(vec3(2.0, -9.0, 990.0), corner, 2.0), part(corner, vec3(-9.0, 2.0, 1010.0), 2.0)]
  expect coverages(arms)[0].is_near(0.75, 0.02)
  expect coverages(arms, 1000.0)[0].is_near(0.5, 0.02)
}

test "a thin ribbon's sides keep their own coverage" {
  thin = upright(0.0, 1000.0, 0.1)
  expect coverages([thin, elsewhere(), thin]).all(each => each == thin.sample(10, 10).coverage)
}

fn probed(sighting: Sighting) -> Finding? { Probing(sighting, notes_met: false).probe.mean() }

test "an arm that's hidden lends a corner none of its light" {
  corner = vec3(2.0, 2.0, 1000.0)
  arms = [part(vec3(2.0, -9.0, 990.0), corner, 2.0), part(corner, vec3(-9.0, -9.0, 1001.0), 2.0)]
  run = Run {
    first_segment: 0,
    last_segment: 1,
    sample: arms[0].sample(10, 10),
    has_overlap: false,
  }

  walled = Sighting { run, parts: arms, spot: Spot { column: 10, row: 10, depth: 998.1 } }
  one_arm = Sighting { ..walled, run: Run { ..run, last_segment: 0 } }
  in_the_open = Sighting { ..walled, spot: Spot { ..walled.spot, depth: 2000.0 } }
  expect probed(walled) == probed(one_arm)
  expect probed(walled)?.exposure != probed(in_the_open)?.exposure
}
