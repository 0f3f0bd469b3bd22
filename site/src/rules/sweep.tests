import ./field { Surface }
import ./helpers { plank, rectangle }

// A petal that's drawn where it is at first, and how far it moves. It's new if that's none.
data Move { ring: List<Point>, by: Point? }

// Where a lone drip in the cell (50, 30), whose middle is (202, 122), ends up. The Bool says
// whether it had to soak there.
fn end_of_drip(moves: [Move]) -> (Int, Int, Bool) {
  var before = Field(), petals = Field(), sweeps = List<Sweep>()
  for bearer, move in moves {
    (shape, surface) = (Shape { rings: [move.ring] }, Surface { bearer, flower: :poppy })
    if move.by is not none { before.add_petal(shape, surface) }
    middle = move.by else Point {}
    petals.add_petal(shape.moved(middle), surface)
    was = move.by.map(_ => Pose { middle: Point {}, tilt: 0.0 })
    sweeps.push(Sweep(bearer, shape, was, Pose { middle, tilt: 0.0 }))
  }

  cell = Cell { column: 50, row: 30 }
  pushed = push_of(cell, before, petals, sweeps).to
  end = pushed else soaked_to(cell, petals, sweeps)
  (end.column, end.row, pushed is none)
}

fn shelf(y: F64, down: F64) -> Move {
  Move { ring: plank(101.0, y, 301.0, y), by: Point(0.0, down) }
}

test "a sliver pushes a drip ahead of it, even if it would end up right past the drip's cell" {
  expect end_of_drip([shelf(117.0, 8.0)]) == (50, 32, false)
  wall = rectangle(197.0, 50.0, 197.5, 200.0)
  expect end_of_drip([Move { ring: wall, by: Point(12.0, 0.0) }]) == (53, 30, false)
}

test "a slope that comes from the side pushes a drip aside, though over it would be nearer" {
  slope = plank(101.0, 79.0, 301.0, 179.0)
  expect end_of_drip([Move { ring: slope, by: Point(12.0, 0.0) }]).1 == 30
}

test "a shelf lifts a drip by no more than it has to, and not through another" {
  expect end_of_drip([shelf(129.0, -8.0)]) == (50, 29, false)
  expect end_of_drip([shelf(125.0, -8.0)]) == (50, 28, false)
  expect end_of_drip([shelf(125.0, -8.0), shelf(117.0, 0.0)]) == (50, 30, true)
}

test "a drip that two shelves close on comes out under both, and over a third" {
  expect end_of_drip([shelf(117.0, 8.0), shelf(125.0, 0.0), shelf(141.0, 0.0)]) == (50, 32, true)
}

test "a drip comes out under a new piece, even if its top is nearer" {
  block = rectangle(101.0, 121.0, 301.0, 201.0)
  expect end_of_drip([Move { ring: block, by: none }]) == (50, 51, true)
}
