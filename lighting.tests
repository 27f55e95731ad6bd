expect exposure(1.0) == 1.0 and exposure(0.0) == 0.25 and exposure(-1.0) == 0.0

test "the mean exposure is that of many points across a tube" (turn: u8, lean: u8) {
  in_plane = F64(lean).to_radians().cos()
  side = (F64(turn) * 1.5).to_radians().sin() * in_plane
  face = (F64(turn) * 1.5).to_radians().cos() * in_plane
  var total = 0.0
  for step in 0..200 {
    u = (F64(step) - 99.5) / 100.0
    total += F64(exposure(F32(u * side + (1.0 - u * u).sqrt() * face)))
  }

  expect (total / 200.0).is_near(mean_exposure(side, face), 1e-3)
}
