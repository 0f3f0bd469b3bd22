import ./field { rows }
import ./helpers { cup, field_with, plank, rectangle }

// Where a lone drip stops, or leaves the grid.
fn end_of_run(roof: Field, column: Int, tie: Side = :left) -> (Int, Int) {
  var cell = Cell { column, row: 0 }
  while cell.row < rows and next_cell(roof, cell, tie) is some(next) { cell = next }
  (cell.column, cell.row)
}

test "rain that misses a petal falls straight" {
  expect end_of_run(field_with([(:poppy, plank(101.0, 50.0, 299.0, 90.0))]), 24) == (24, rows)
}

test "a tilted sliver pours off its low end, and doesn't leak at any slope" {
  low = each(70.0, 120.0, 248.0, 300.0)
  for column in 30..70 {
    expect end_of_run(field_with([(:poppy, plank(101.0, 50.0, 299.0, low))]), column).0 == 75
    expect end_of_run(field_with([(:poppy, plank(101.0, low, 299.0, 50.0))]), column).0 == 24
  }
}

test "a level petal sheds water over its nearer end" {
  roof = field_with([(:poppy, rectangle(101.0, 50.0, 143.0, 60.0))])
  expect end_of_run(roof, 29, tie: :right).0 == 24 and end_of_run(roof, 31).0 == 36
  expect end_of_run(roof, 30).0 == 24 and end_of_run(roof, 30, tie: :right).0 == 36
}

test "a hollow keeps its water" {
  expect end_of_run(field_with([(:poppy, cup())]), 28) == (28, 27)
}
