fn found(cover: F32, depth: F32, exposure: F32) -> Finding { Finding { cover, depth, exposure } }

test "each ray keeps the nearest surface that it meets, and those that miss don't count" {
  var probe = Probe()
  for depth in each([3.0, 2.0], [2.0, 3.0]) {
    probe.offer(0, found(1.0, F32(depth), F32(depth)), true)
  }

  probe.offer(0, found(0.0, 1.0, 9.0), true)
  probe.offer(1, found(1.0, 5.0, 1.0), true)
  probe.offer(2, found(0.0, 1.0, 9.0), true)
  expect probe.mean() == found(0.25, 3.5, 1.5)
}

test "a nearer edge takes its share of a beam, and a farther one only what it has over that" {
  var probe = Probe()
  (near, far) = (found(0.25, 1.0, 0.0), found(1.0, 5.0, 1.0))
  for each_one in each([near, far], [far, near]) { probe.offer(0, each_one, true) }
  expect probe.mean() == found(0.125, 4.0, 0.75)
}

test "each ray counts by how much of it is covered, however little that is" {
  var probe = Probe()
  probe.offer(0, found(1.0 / 1024.0, 1.0, 8.0), true)
  probe.offer(7, found(3.0 / 1024.0, 5.0, 4.0), true)
  expect probe.mean() == found(0.5 / 1024.0, 4.0, 5.0)
}

test "what's out of view gives no light" {
  var probe = Probe()
  probe.offer(0, found(1.0, 1.0, 0.5), false)
  expect probe.mean() is none
}

test "a probe says how much of each ray the last offer took" {
  var probe = Probe()
  for ray in 0..3 { probe.offer(ray, found(0.5, 5.0, 0.5), true) }
  probe.offer(0, found(1.0, 6.0, 0.5), true)
  probe.offer(1, found(0.5, 4.0, 0.5), true)
  probe.offer(2, found(0.5, 6.0, 0.5), true)
  expect probe.taken[..3] == [0.5, 1.0, 0.0] and probe.covers[..4] == [1.0, 0.5, 0.5, 0.0]
}
