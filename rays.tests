import vectors { vec3 }
import ./curve { Piece }
import ./tests/support { level_view }

// Returns what a probe finds of a tube, in a pixel that's on the view's axis. At a depth of 100
// that pixel is 1 unit across. The sun is to the right, and behind the eye.
fn probed(piece: Piece, background_depth: F32) -> Finding? {
  segment = Segment(piece, level_view(201, 201, 100.0, near: 1.0), vec3(0.8, 0.0, -0.6))
  var probe = Probe()
  cast_probe(edit probe, segment, 100.0, 100.0, background_depth)
  probe.mean()
}

test "a probe finds a tube that's cut open at the cut, and not behind the eye" {
  piece = Piece { start: vec3(0.0, 0.0, -90.0), end: vec3(0.0, 0.0, 9.0), radius: 1.0 }
  expect probed(piece, 5.0)?.depth == 1.0
}

test "if every one of a probe's rays misses, the closest edge gives the light" {
  x = each(-5.9, -9.0)
  piece = Piece { start: vec3(x, -20.0, 100.0), end: vec3(x, 20.0, 100.0), radius: 5.0 }
  found = probed(piece, 500.0) else panic("the tube is in view")
  expect found.cover < 0.001 and found.exposure.is_near(0.81, 0.02)
}

test "no two rays share a row, and they're nearly as far apart as in a square grid" {
  count = each(probe_rays, cover_rays)
  for one in 0..count {
    for other in 0..one {
      ((x, y), (other_x, other_y)) = (ray_offset(one, count), ray_offset(other, count))
      expect y != other_y and (x - other_x).hypot(y - other_y) * F32(count).sqrt() > 0.95
    }
  }
}
