fn sample(coverage: F32, depth: F32) -> Sample { Sample { coverage, depth, exposure: 0.5 } }

fn only_mark(pixel: u32, last_segment: Size, sample: Sample) -> Mark {
  Mark { pixel, run: Run { first_segment: 0, last_segment, sample, has_overlap: false } }
}

test "a pixel keeps the sample that covers most, and of those the nearest" {
  var stroke = Stroke(4)
  for number, each in [sample(0.2, 1.0), sample(0.6, 7.0), sample(0.6, 5.0), sample(0.6, 6.0)] {
    stroke.add(2, number, each, 9.0)
  }

  expect stroke.marks == [only_mark(2, 3, sample(0.6, 5.0))]
}

test "a sample that's empty, or isn't in front of the background, leaves no mark" {
  var stroke = Stroke(4)
  stroke.add(0, 0, sample(0.0, 1.0), 9.0)
  stroke.add(1, 0, sample(1.0, 5.0), each(4.0, 5.0, F32.nan()))
  expect stroke.marks.is_empty()
}

test "a hidden part of a cable doesn't displace a part that's in view" {
  var stroke = Stroke(4)
  stroke.add(1, 0, sample(0.3, 2.0), 5.0)
  stroke.add(1, 1, sample(0.9, 8.0), 5.0)
  expect stroke.marks == [only_mark(1, 1, sample(0.3, 2.0))]
}

test "each pixel is marked once, whatever the cable before marked" (before: [u8], pixels: [u8]) {
  var stroke = Stroke(8)
  for pixel in before { stroke.add(pixel % 8, 0, sample(1.0, 1.0), 9.0) }
  stroke.clear()
  for pixel in pixels { stroke.add(pixel % 8, 0, sample(0.5, 2.0), 9.0) }
  for pixel in 0..8 {
    marked = stroke.marks.count(mark => mark.pixel == pixel and mark.run.sample.coverage == 0.5)
    expect marked == Int(pixels.any(each => each % 8 == pixel))
  }
}

test "a cable that comes back to a pixel marks it again, unless it was only hidden in between" {
  is_hidden = each(false, true)
  var stroke = Stroke(4)
  stroke.add(1, 0, sample(0.3, 2.0), 5.0)
  stroke.add(1, 1, if is_hidden { sample(0.3, 6.0) } else { sample(0.0, 2.0) }, 5.0)
  stroke.add(1, 2, sample(0.3, 3.0), 5.0)
  expect stroke.marks.size == if is_hidden { 1 } else { 2 }
  expect stroke.marks.all(mark => mark.run.has_overlap == not is_hidden)
}
