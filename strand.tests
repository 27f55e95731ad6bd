import random
import shading { white }
import vectors { vec3 }
import ./tests/support { any_point, down }

test "a part that touches no pixel stands for the middle of a cable that dips out of the picture" {
  camera = Camera(vec3(0.0, 0.0, 100.0), vec3(0.0, 0.0, 0.0), 40, 40)
  sag = each(20.0, 200.0)
  start = vec3(-9.0, 0.0, 0.0)
  cable = Cable { start, end: -start, sag, diameter: 1.0, color: white }
  parts = Strand(cable, camera, Light { to_sun: down }, down).parts
  expect parts.size == divide(cable, camera, down).size + Int(sag == 200.0)
  if sag == 200.0 { expect parts[parts.size / 2].outline == Outline.empty() }
}

test "holding samples behind a cable's nearest depth only undoes rounding" (seed: u32) {
  var rng = random.new(seed)
  points = List.filled_by(3, _ => any_point(edit rng, 10.0))
  camera = Camera(points[0] * 2.0, vec3(0.0, 0.0, 0.0), 8, 8, near: 1.0)
  (sag, diameter) = (rng.normal() * 5.0, rng.float() * 5.0)
  cable = Cable { start: points[1], end: points[2], sag, diameter, color: white }
  first = Strand(cable, camera, Light { to_sun: down }, down).parts.first() else return
  for segment in Segment.chain(divide(cable, camera, down), 0.0, camera, down) {
    for pixel in 0..64 {
      depth = segment.sample(F32(pixel % 8), F32(pixel / 8)).depth
      expect depth >= first.segment.least_depth - 1e-4
    }
  }
}
