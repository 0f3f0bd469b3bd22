import ./field { Surface }
import ./flower { Flower }
import ./helpers { cup, field_with, plank }
import ./point { Point }

fn cell(column: Int, row: Int) -> Cell { Cell { column, row } }

// The cup's hollow is columns 26 to 30 of rows 25 to 27. It's full, and one more drip wants to be
// in.
fn one_too_many(aim: Cell, is_held: Bool, lid: List<Point> = []) -> Crowd {
  petals = [(Flower.poppy, cup()), (Flower.daisy, lid)]
  full: List<Cell?> = List.filled_by(15, at => some(cell(26 + at % 5, 25 + at / 5)))
  Crowd(field_with(petals), full + [some(aim)], who => who < 15 or is_held)
}

fn moves(crowd: Crowd) -> List<List<Cell>> { crowd.courses.filter(course => course.size > 1) }

test "of two drips in one cell, one goes down or aside if it can" {
  twice = [some(cell(28, 20)), some(cell(28, 20))]
  expect moves(Crowd(Field(), twice, _ => false)) == [[cell(28, 20), cell(28, 21)]]
  shelf = field_with([(:poppy, plank(101.0, 85.0, 131.0, 85.0))])
  expect moves(Crowd(shelf, twice, _ => true)) == [[cell(28, 20), cell(27, 20)]]
}

test "a crowded puddle rises, and each drip on the way moves by one cell" {
  crowd = one_too_many(cell(28, 27), true)
  expect crowd.courses[15] == [cell(28, 27)]
  expect moves(crowd)
    == [[cell(28, 25), cell(28, 24)], [cell(28, 26), cell(28, 25)], [cell(28, 27), cell(28, 26)]]
}

test "a drip from the air finds its own way out of a puddle" {
  expect moves(one_too_many(cell(28, 26), false)) == [[cell(28, 26), cell(28, 25), cell(28, 24)]]
}

test "a puddle spills round the edge of a lid, and has no room if that's shut" {
  ajar = one_too_many(cell(26, 25), true, lid: plank(101.0, 97.0, 119.0, 97.0))
  expect moves(ajar).size == 5 and ajar.courses[4] == [cell(30, 25), cell(30, 24)]

  shut = one_too_many(cell(26, 25), true, lid: plank(101.0, 97.0, 127.0, 97.0))
  expect moves(shut).is_empty() and shut.courses[15].is_empty()
}

// A slow model: it tries every way of one length before any longer one.
fn shortest_way(field: Field, start: Cell) -> List<Cell>? {
  var ways: List<List<Cell>> = [[start]], at = 0
  while ways.get(at) is some(found) {
    way = copy found
    end = way[way.size - 1]
    if field.is_free(end) { return way }
    is_hemmed_in = [end.below(), end.beside(-1), end.beside(1)].all(next => not field.is_free(next))
    for next in [end.below(), end.beside(-1), end.beside(1), end.above()] {
      if not next.is_in_the_picture() or field.at(next) is :petal(_) { continue }
      if next == end.above() and not is_hemmed_in { continue }
      if not ways.any(other => other.last() == next) { ways.push(way + [next]) }
    }

    at += 1
  }

  none
}

test "the way out of any puddle is the model's, even in a corner of the grid" (
  patch: [u8; 36],
  is_left: Bool,
  is_top: Bool,
) {
  corner = cell(if is_left { 0 } else { columns - 6 }, if is_top { 0 } else { rows - 6 })
  cells = List.filled_by(36, at => cell(corner.column + at % 6, corner.row + at / 6))
  var field = Field(), searched_for = List.filled(columns * rows, nobody)
  for at, kind in patch {
    field.put(cells[at], match kind % 16 {
      1..=5 => :petal(Surface { bearer: 0, flower: :poppy })
      6 => :air
      else => :water
    })
  }

  for who, start in cells {
    if field.at(start) is :petal(_) { continue }
    expect way_out(field, start, who, edit searched_for) == shortest_way(field, start)
  }
}
