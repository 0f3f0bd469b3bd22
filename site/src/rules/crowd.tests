import ./flower { Flower }
import ./helpers { cup, field_with, plank }
import ./point { Point }

fn cell(column: Int, row: Int) -> Cell { Cell { column, row } }

// The cup's hollow is columns 26 to 30 of rows 25 to 27. It's full, and one more drip wants to be
// in.
fn one_too_many(aim: Cell, is_held: Bool, lid: List<Point> = []) -> Crowd {
  petals = [(Flower.poppy, cup()), (Flower.daisy, lid)]
  full: List<Cell?> = List.filled_by(15, at => some(cell(26 + at % 5, 25 + at / 5)))
  Crowd(field_with(petals), full + [some(aim)], who => who < 15 or is_held)
}

fn moves(crowd: Crowd) -> List<List<Cell>> { crowd.trails.filter(trail => trail.size > 1) }

test "of two drips in one cell, one goes down or aside if it can" {
  twice = [some(cell(28, 20)), some(cell(28, 20))]
  expect moves(Crowd(Field(), twice, _ => false)) == [[cell(28, 20), cell(28, 21)]]
  shelf = field_with([(:poppy, plank(101.0, 85.0, 131.0, 85.0))])
  expect moves(Crowd(shelf, twice, _ => true)) == [[cell(28, 20), cell(27, 20)]]
}

test "a crowded puddle rises, and each drip on the way moves by one cell" {
  crowd = one_too_many(cell(28, 27), true)
  expect crowd.trails[15] == [cell(28, 27)]
  expect moves(crowd)
    == [[cell(28, 25), cell(28, 24)], [cell(28, 26), cell(28, 25)], [cell(28, 27), cell(28, 26)]]
}

test "a drip from the air finds its own way out of a puddle" {
  expect moves(one_too_many(cell(28, 26), false)) == [[cell(28, 26), cell(28, 25), cell(28, 24)]]
}

test "a puddle spills round the edge of a lid, and has no room if that's shut" {
  ajar = one_too_many(cell(26, 25), true, lid: plank(101.0, 97.0, 119.0, 97.0))
  expect moves(ajar).size == 5 and ajar.trails[4] == [cell(30, 25), cell(30, 24)]

  shut = one_too_many(cell(26, 25), true, lid: plank(101.0, 97.0, 127.0, 97.0))
  expect moves(shut).is_empty() and shut.trails[15].is_empty()
}
