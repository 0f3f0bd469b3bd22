import ./field { cell_at }
import ./flower
import ./helpers { piece_of }
import ./point { polar }
import ./scissors { snip }
import ./shape { Shape }

fn order(column: Column) -> List<Int> { column.ants.map(ant => ant.id) }

test "an ant stops short of her sister, until she's taken right past" {
  var column = Column()
  column.move(1, 530)
  expect column.places[1] == 440 and order(column) == [0, 1, 2, 3, 4, 5]
  column.move(1, 700)
  expect column.places[3] == 700 and order(column) == [0, 2, 3, 1, 4, 5]
  column.move(1, -5000)
  expect column.places[0] == 184 and order(column) == [1, 0, 2, 3, 4, 5]
}

test "steps alone take an ant from the back to the front" {
  var column = Column()
  column.step(0, true)
  expect column.places[0] == 264
  for _ in 0..40 { column.step(0, true) }
  expect order(column) == [1, 2, 3, 4, 5, 0] and column.places[5] == 1040
}

test "a petal stays between the cloud and the feelers, however it's held" {
  var column = Column()
  column.hand(2, snip(:poppy, :bowl))
  column.hold(2, Grip { tilt: each(0, 90, -999), height: each(-999, 999) })
  for _ in 0..40 {
    column.march()
    bounds = (column.ants[2].petal else panic("she dropped it")).outline().bounds()
    expect bounds.top > 30.0 and bounds.bottom < 312.0
  }
}

test "any piece stays on the water's grid, with room for a drip at each side" (
  corners: [u8; 4],
  grip: (i16, i8, u8),
  is_at_the_front: Bool,
) {
  ring = corners.map(at => polar(flower.radius, F64(at) * 360.0 / 256.0))
  middle = Shape { rings: [ring] }.bounds().middle()
  var column = Column()
  id = if is_at_the_front { 5 } else { 0 }
  column.hand(id, piece_of(:poppy, ring.map(corner => corner - middle)))
  column.move(id, if is_at_the_front { foremost } else { rearmost })
  column.hold(id, Grip { tilt: grip.0, lean: grip.1, height: grip.2 })
  for _ in 0..40 {
    column.march()
    bounds = (column.ants[id].petal else panic("she dropped it")).outline().bounds()
    expect cell_at(Point(bounds.left, bounds.top)).beside(-1).is_on_grid()
    expect cell_at(Point(bounds.right, bounds.bottom)).beside(1).is_on_grid()
  }
}

test "restoring a layout brings back the order, the places, the pieces and the grips" {
  var column = Column()
  column.hand(1, snip(:cornflower, :gutter))
  column.hold(1, Grip { tilt: -14, lean: -20, height: 50 })
  column.hand(2, snip(:poppy, :roof))
  column.hand(3, snip(:daisy, :roof))
  before = column.layout()

  column.move(0, 600)
  column.hand(0, snip(:daisy, :bowl))
  column.put_down(1)
  column.hand(2, snip(:poppy, :bowl))
  column.hold(3, Grip { tilt: 30 })
  column.restore(before)
  expect order(column) == [0, 1, 2, 3, 4, 5] and column.places == [248, 396, 544, 692, 840, 988]
  expect column.ants.map(ant => ant.petal?.piece.value)
    == [none, snip(:cornflower, :gutter), snip(:poppy, :roof), snip(:daisy, :roof), none, none]
  expect column.ants.filter_map(ant => ant.petal?.grip)
    == [Grip { tilt: -14, lean: -20, height: 50 }, Grip {}, Grip {}]
}
