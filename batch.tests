import vectors { vec3 }
import ./camera { Camera }
import ./curve { Piece }

test "a batch takes the pixels that fit, and gives each the sample that it would get alone" {
  camera = Camera(vec3(0.0, 0.0, 0.0), vec3(0.0, 0.0, -1.0), 300, 200)
  piece = Piece { start: vec3(-9.0, 0.0, 20.0), end: vec3(9.0, 0.1, 22.0), radius: each(0.01, 0.5) }
  segment = Segment(piece, camera, vec3(0.0, -1.0, 0.0))
  var batch = Batch()
  batch.gather(99, 0, Span { start: 150, end: 153 })
  expect not batch.has_room(Span { start: 10, end: 264 })
  batch.gather(100, 300, Span { start: 10, end: 263 })
  expect batch.size == capacity

  batch.sample(segment)
  for index in 0..batch.size {
    (column, row) = if index < 3 { (150 + index, 99) } else { (7 + index, 100) }
    expect batch.pixels[index] == (row - 99) * 300 + column
    expect batch.get(index) == segment.sample(F32(column), F32(row))
  }
}
