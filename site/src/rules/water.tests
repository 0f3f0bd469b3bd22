import ./flower { Flower }
import ./helpers { cup, field_with, plank }
import ./petal { Pose }
import ./point { Point }
import ./shape { Shape }

fn water_over(petals: [(Flower, List<Point>)]) -> Water {
  var water = Water()
  water.move_petals(field_with(petals), [])
  water.forecast()
  water
}

// Lets some drips fall in one column, waits for them to settle, and returns those that landed.
fn pour(edit water: Water, column: Int, count: Int) -> List<Drip> {
  var landed = List<Drip>()
  for tick in 0..count * 5 + 400 {
    if tick % 5 == 0 and tick < count * 5 { water.rain_on(column) }
    landed.append(water.flow(_ => false))
  }

  landed
}

test "water leaves a poppy red, and turns purple across a cornflower" {
  var water = water_over([
    (:poppy, plank(101.0, 50.0, 299.0, 90.0)),
    (:cornflower, plank(281.0, 150.0, 399.0, 190.0)),
  ])

  [drop] = pour(edit water, 40, 1) else panic("one drip should land")
  expect drop.crossed == [:poppy, :cornflower]
  expect drop.cell == Cell { column: 100, row: ground_row }
  expect [5, 30, 60].map(
    row => drop.route.first_where(step => step.cell.row == row)?.ink.hue().name else ""
  ) == ["clear", "red", "purple"]
}

test "a cup fills to its lower lip, and then spills there" {
  var water = water_over([(:buttercup, cup())])
  expect pour(edit water, 27, 15).is_empty()
  expect water.drips.count(drop => water.bearer_of(drop) == 0) == 15

  expect pour(edit water, 27, 3).map(drop => drop.cell.column) == [32, 32, 32]
  expect water.drips.size == 15
}

test "a puddle goes along with its petal, and falls when that's taken away" {
  var water = water_over([(:buttercup, cup())])
  _ = pour(edit water, 27, 10)
  var was = Pose { middle: Point {}, tilt: 0.0 }
  for _ in 0..10 {
    now = Pose { ..was, middle: was.middle + Point(20.0, -4.0) }
    water.move_petals(field_with([(:buttercup, cup().map(corner => corner + now.middle))]), [
      Sweep(0, Shape { rings: [cup()] }, was, now),
    ])

    was = now
  }

  expect pour(edit water, 0, 0).is_empty()

  water.move_petals(Field(), [])
  expect pour(edit water, 0, 0).map(drop => drop.cell.column).sorted()
    == [76, 76, 77, 77, 78, 78, 79, 79, 80, 80]
}

test "the ground is sheltered under a petal, and not where it pours" {
  water = water_over([(:daisy, plank(101.0, 50.0, 299.0, 90.0))])
  for column, is_wet in water.is_rained_on { expect is_wet == (column < 25 or column >= 75) }
}

test "no drip passes through a petal of any shape, or shares a cell" (corners: [(u8, u8); 7]) {
  set_time_limit(120s)
  ring = corners.map(((x, y)) => Point(F64(x) + 40.3, F64(y) + 40.3))
  var water = water_over([(:poppy, ring)])
  for tick in 0..160 {
    water.rain_on(10 + tick * 7 % 64)
    _ = water.flow(_ => false)
  }

  aloft = water.drips.filter(drop => drop.cell.row < rows)
  expect Set.of(aloft.map(drop => drop.cell)).size == aloft.size

  petal = Shape { rings: [ring] }
  for cell in Set.of(water.drips.flat_map(drop => drop.route.map(step => step.cell))) {
    expect not petal.contains(cell.middle())
  }
}

test "the ground below a cup's lip is forecast to be wet once the cup is full" {
  // A funnel sends all the rain into the cup, so none falls past its lip.
  var water = water_over([
    (:daisy, cup()),
    (:daisy, plank(61.0, 30.0, 107.0, 60.0)),
    (:daisy, plank(117.0, 60.0, 163.0, 30.0)),
  ])

  _ = pour(edit water, 27, 10)
  water.forecast()
  expect not water.is_rained_on[32]
  _ = pour(edit water, 27, 5)
  water.forecast()
  expect water.is_rained_on[32]
}

test "the forecast is wet just where a real drip would land" (rings: [[(u8, u8); 3]; 2]) {
  set_time_limit(120s)
  roofed = water_over(
    rings.map(
      ring => (Flower.daisy, ring.map(((x, y)) => Point(F64(x) / 4.0 + 8.3, F64(y) + 40.3)))
    )
  )
  var is_wet = List.filled_by(columns, column => column >= 20)

  // Successive drips go opposite ways from the middle of a ridge.
  for is_second in [false, true] {
    for column in 0..20 {
      var water = copy roofed
      if is_second { water.rain_on(columns - 1) }
      for drop in pour(edit water, column, 1) { is_wet[drop.cell.column] = true }
    }
  }

  expect roofed.is_rained_on == is_wet
}
