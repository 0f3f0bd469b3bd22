import ./scissors { snip }

fn order(column: Column) -> List<Int> { column.ants.map(ant => ant.id) }

test "an ant stops short of her sister, until she's taken right past" {
  var column = Column()
  column.move(1, 530)
  expect column.places[1] == 440 and order(column) == [0, 1, 2, 3, 4, 5]
  column.move(1, 700)
  expect column.places[3] == 700 and order(column) == [0, 2, 3, 1, 4, 5]
  column.move(1, -5000)
  expect column.places[0] == 184 and order(column) == [1, 0, 2, 3, 4, 5]
}

test "steps alone take an ant from the back to the front" {
  var column = Column()
  column.step(0, true)
  expect column.places[0] == 264
  for _ in 0..40 { column.step(0, true) }
  expect order(column) == [1, 2, 3, 4, 5, 0] and column.places[5] == 1040
}

test "a petal stays between the cloud and the feelers, however it's held" {
  var column = Column()
  column.hand(2, snip(:poppy, :bowl))
  column.hold(2, Grip { tilt: each(0, 90, -999), height: each(-999, 999) })
  for _ in 0..40 {
    column.march()
    bounds = (column.ants[2].petal else panic("she dropped it")).outline().bounds()
    expect bounds.top > 30.0 and bounds.bottom < 312.0
  }
}
