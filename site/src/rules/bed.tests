import ./helpers { rectangle }

const side_by_side = [
  Plot { flower: :poppy, heart: Point(0.0, 0.0) },
  Plot { flower: :daisy, heart: Point(260.0, 0.0) },
]

fn flower_for(stroke: [Point]) -> Flower? { meant_by(stroke, side_by_side)?.flower }

test "a stroke that goes round no flower is for the first that it touches, if any" {
  expect flower_for([Point(130.0, -90.0), Point(130.0, 90.0)]) is none
  expect flower_for([Point(-125.0, 0.0), Point(385.0, 0.0)]) == :poppy
  expect flower_for([Point(385.0, 0.0), Point(-125.0, 0.0)]) == :daisy

  // The line that closes this one would take in the daisy's heart.
  expect flower_for([Point(-120.0, 0.0), Point(400.0, -90.0), Point(400.0, 90.0)]) == :poppy
}

test "a stroke stays with the first flower that it goes round, even if it goes back again" {
  lap = rectangle(80.0, -120.0, 380.0, 120.0) + [Point(80.0, -120.0)]
  expect flower_for(lap[..3]) is none and flower_for(lap.reversed()[..2]) == :poppy
  expect flower_for(lap.reversed()) == :daisy and flower_for(lap + lap.reversed()) == :daisy
  expect flower_for(lap + rectangle(-50.0, -50.0, 50.0, 50.0) + [Point(-50.0, -50.0)]) == :daisy
}
