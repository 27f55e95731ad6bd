import shading { white }
import vectors { vec3 }
import ./tests/support { down }
import ./tests/tracer { point_on }

fn camera_at(distance: F64) -> Camera {
  Camera(vec3(0.0, 0.0, distance), vec3(0.0, 0.0, 0.0), 800, 600) catch _ { panic("it's valid") }
}

fn span(sag: F64) -> Cable {
  Cable {
    start: vec3(-20.0, 5.0, 8.0),
    end: vec3(20.0, 9.0, -8.0),
    sag,
    diameter: 0.1,
    color: white,
  }
}

// Returns how far a point in the camera's space appears to be from a piece, in pixels.
fn pixels_between(point: Vec3, piece: Piece, camera: Camera) -> F64 {
  from_start = point.xy() / point.z - piece.start.xy() / piece.start.z
  along = piece.end.xy() / piece.end.z - piece.start.xy() / piece.start.z
  share = (from_start.dot(along) / along.dot(along)).clamp(0.0, 1.0)
  (from_start - along * share).length() * camera.focal_length
}

test "the pieces run from end to end, each starting where the last one stopped" (sag: i8) {
  camera = camera_at(400.0)
  cable = span(F64(sag))
  var reached = camera.point_to_view(cable.start)
  for piece in divide(cable, camera, down) {
    expect piece.start == reached
    reached = piece.end
  }

  expect reached == camera.point_to_view(cable.end)
}

test "every point of the parabola is within a sixteenth of a pixel of a piece" {
  camera = camera_at(each(60.0, 300.0, 5000.0))
  cable = span(each(0.0, 0.3, 12.0, -6.0))
  pieces = divide(cable, camera, down)
  for step in 0..=100 {
    seen = camera.point_to_view(point_on(cable, F64(step) / 100.0))
    expect pieces.any(piece => pixels_between(seen, piece, camera) <= 1.0 / 16.0)
  }
}

test "a cable that's smaller on screen has fewer pieces" {
  counts = [60.0, 1000.0, 500_000.0].map(far => divide(span(12.0), camera_at(far), down).size)
  expect counts == [64, 16, 1]
}

test "a cable that's out of the picture has no pieces" {
  shift = vec3(each(-500.0, 0.0, 500.0), each(-500.0, 0.0, 500.0), each(0.0, 200.0))
  cable = Cable { ..span(5.0), start: span(5.0).start + shift, end: span(5.0).end + shift }
  expect divide(cable, camera_at(100.0), down).is_empty() == (shift.length() > 0.0)
}

test "the longest cable, through the eye, has few pieces" {
  camera = Camera(vec3(0.0, 0.0, 0.0), vec3(0.0, 0.0, -1.0), 800, 600, near: 1e-6)
  far = vec3(0.0, 0.0, 1e12)
  cable = Cable { start: far, end: -far, sag: each(0.0, 1e-3), diameter: 1e-9, color: white }
  expect 1 <= divide(cable, camera, down).size <= 250
}

test "no cable needs all of the halvings that are allowed" {
  // This is the longest lens and the nearest plane, which make the shortest pieces.
  camera = Camera(vec3(0.0, 0.0, 0.0), vec3(0.0, 0.0, -1.0), 1, 65_536, 0.1, near: 1e-6)
  far = vec3(each(0.0, 2e12), 2e12, 2e12)
  whole = Arc { start: -far, control: vec3(0.0, 0.0, 0.0), end: far, radius: 1e-6 }
  var pieces = List<Piece>(), with_fewer = List<Piece>()
  whole.divide(camera, max_halvings, edit pieces)
  whole.divide(camera, 80, edit with_fewer)
  expect pieces == with_fewer and not pieces.is_empty()
}

test "a piece knows its portion of the cable, even if others were left out" {
  (camera, cable) = (camera_at(20.0), span(each(3.0, 30.0)))
  pieces = divide(cable, camera, down)
  expect pieces[0].portion.from > 0.0
  for piece in pieces {
    expect (camera.point_to_view(point_on(cable, piece.portion.from)) - piece.start).length() < 1e-9
    expect (camera.point_to_view(point_on(cable, piece.portion.to)) - piece.end).length() < 1e-9
  }
}

test "a cable's length is that of many short steps along it, however it hangs" {
  end = each(vec3(30.0, 9.0, -8.0), vec3(0.0, -30.0, 0.0), vec3(1e-7, 5.0, 0.0), down * 0.0)
  cable = Cable { ..span(each(0.0, 1e-12, 1e-5, 7.5, -40.0)), start: down * 0.0, end }
  var walked = 0.0
  for step in 1..=1280 {
    t = F64(step) / 1280.0
    walked += (point_on(cable, t) - point_on(cable, F64(step - 1) / 1280.0)).length()
    if step % 128 == 0 { expect cable.length_to(t, down).is_near(walked, 1e-4) }
  }
}

test "no point of a cable curves more than its greatest curvature, even with no sag" {
  cable = span(each(0.0, 5e-324, 0.5, 12.0, -6.0))
  curvatures = List.filled_by(1001, step => cable.curvature(F64(step) / 1000.0, down).length())
  expect cable.greatest_curvature(down).is_near(curvatures.max() else panic("it has some"), 1e-6)
}

expect span(each(-1e12, 0.0, 1e12)).fault() is none
expect span(each(2e12, F64.nan())).fault() == :sag
expect Cable { ..span(1.0), start: down * F64.infinity() }.fault() == :ends
expect Cable { ..span(1.0), end: down * 2e12 }.fault() == :ends
expect Cable { ..span(1.0), diameter: each(-0.1, 2e12, F64.nan()) }.fault() == :diameter
expect Cable { ..span(1.0), color: white * F32.nan() }.fault() == :color

fn banded(length: F64) -> Cable { Cable { ..span(1.0), bands: Bands { color: white, length } } }

expect banded(each(5e-324, 1.0, 1e12)).fault() is none
expect banded(each(-0.0, 1.0001e12, F64.infinity(), -F64.infinity())).fault() == :band_length
