import shading { white }
import vectors { vec3 }

test "a part that touches no pixel stands for the middle of a cable that dips out of the picture" {
  camera = Camera(vec3(0.0, 0.0, 100.0), vec3(0.0, 0.0, 0.0), 40, 40)
  down = vec3(0.0, -1.0, 0.0)
  sag = each(20.0, 200.0)
  start = vec3(-9.0, 0.0, 0.0)
  cable = Cable { start, end: -start, sag, diameter: 1.0, color: white }
  parts = Strand(cable, camera, Light { to_sun: down }, down).parts
  expect parts.size == divide(cable, camera, down).size + Int(sag == 200.0)
  if sag == 200.0 { expect parts[parts.size / 2].outline == Outline.empty() }
}
