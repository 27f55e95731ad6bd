fn found(miss: F32, depth: F32, exposure: F32) -> Finding { Finding { miss, depth, exposure } }

test "each ray keeps the nearest surface that it meets, and those that miss don't count" {
  var probe = Probe()
  for depth in each([3.0, 2.0], [2.0, 3.0]) {
    probe.offer(0, found(0.0, F32(depth), F32(depth)), true)
  }

  probe.offer(0, found(0.1, 1.0, 9.0), true)
  probe.offer(1, found(0.0, 5.0, 1.0), true)
  probe.offer(2, found(0.1, 1.0, 9.0), true)
  expect probe.mean(0.1) == found(0.0, 3.5, 1.5)
}

test "if every ray misses, the closest one gives the light" {
  var probe = Probe()
  probe.offer(0, found(0.2, 1.0, 9.0), true)
  probe.offer(7, found(0.1, 5.0, 0.5), true)
  expect probe.mean(0.1) == found(0.1, 5.0, 0.5)
}

test "what's out of view gives no light" {
  var probe = Probe()
  probe.offer(0, found(0.0, 1.0, 0.5), false)
  expect probe.mean(0.1) is none
}

test "a tube that's cut open is found at the cut, and not behind the eye" {
  var probe = Probe()
  probe.offer(0, found(0.0, -90.0, 0.5), true)
  probe.offer(1, found(0.0, 3.0, 0.5), true)
  expect probe.mean(1.0) == found(0.0, 2.0, 0.5)
}

test "a probe says which rays found something better, and which of them count" {
  var probe = Probe()
  expect not probe.counts(0)
  for ray in 0..3 { probe.offer(ray, found(0.1, 5.0, 0.5), true) }
  earlier = probe
  probe.offer(0, found(0.0, 5.0, 0.5), true)
  probe.offer(1, found(0.1, 4.0, 0.5), true)
  probe.offer(2, found(0.1, 6.0, 0.5), true)
  expect [0, 1, 2].map(ray => probe.has_improved(earlier, ray)) == [true, true, false]
  expect [0, 1, 7].map(ray => probe.counts(ray)) == [true, false, false]
}
