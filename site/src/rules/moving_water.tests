// What a petal does to the water when it's moved or replaced.
import ./field { cell_at }
import ./helpers { piece_of, puddle_of, rectangle, run_for, settle, whole, with_a_full_bowl }
import ./parade { Parade, Tick, hang_a_drip }
import ./petal { Grip }
import ./point { Point }
import ./scissors { snip }
import ./shape { Shape }

test "an ant who hurries along with a bowl takes all of its puddle with her" {
  var march = Parade(1)
  march.column.hand(2, snip(:poppy, :bowl))
  run_for(edit march, 5)
  puddle = march.water.drips.filter(drip => drip.is_pooled()).map(drip => drip.id)
  expect puddle.size > 15

  march.column.move(2, 900)
  march.column.hold(2, Grip { height: 200 })
  run_for(edit march, 4)
  expect march.water.drips.count(drip => puddle.has(drip.id)) == puddle.size
}

test "a puddle doesn't jump down into a new bowl, even one that's just like the old" {
  var march = Parade(1)
  march.column.hand(2, snip(:poppy, :bowl))
  march.column.hold(2, Grip { lean: 60, height: 220 })
  run_for(edit march, 4)
  puddle = march.water.drips.filter(drip => drip.is_pooled()).map(drip => (drip.id, drip.cell))
  expect puddle.size > 10

  march.column.hand(2, snip(each(:daisy, :poppy), :bowl))
  march.move_ants()
  expect march.water.drips.count(drip => puddle.has((drip.id, drip.cell))) == puddle.size
}

fn outline_of(march: Parade, id: Int) -> Shape {
  march.column.ants[march.column.rank_of(id)].petal?.outline() else panic("she has no petal")
}

// Dot's square spans x 494 to 594 and y 138 to 238, and one drip hangs at the spot.
fn square_and_drip(spot: Point) -> Parade {
  var march = Parade(1)
  march.column.hand(2, piece_of(:poppy, rectangle(-50.0, -50.0, 50.0, 50.0)))
  march.column.carry_to(2, Point(440.0, 188.0))
  settle(edit march)
  hang_a_drip(edit march, cell_at(spot))

  march.column.move(2, 544)
  march.column.hold(2, Grip { height: 120 })
  settle(edit march)
  expect march.water.drips.map(drip => drip.cell.middle()) == [spot]
  march
}

test "a square pushes a drip ahead of it or under it, and only lifts one that's above it" {
  (spot, grip, end) = each(
    (Point(606.0, 222.0), Grip { height: 120, lean: 16 }, Point(614.0, 222.0)),
    (Point(546.0, 250.0), Grip { height: 100 }, Point(546.0, 262.0)),
    (Point(546.0, 126.0), Grip { height: 140 }, Point(546.0, 114.0)),
  )

  var march = square_and_drip(spot)
  march.column.hold(2, grip)
  settle(edit march)
  expect march.water.drips.map(drip => drip.cell.middle()) == [end]
  expect march.water.drips[0].route.last()?.cell == cell_at(end)
}

test "a whole poppy that's walked through a shower lifts no drip from its lower half" {
  set_time_limit(120s)
  var march = Parade(1)
  march.column.hand(2, whole(:poppy))
  march.column.hold(2, Grip { height: 120 })
  run_for(edit march, 3)
  middle = outline_of(march, 2).bounds().middle().y

  march.column.move(2, 1040)
  for _ in 0..60 {
    lower = Map.of(
      march.water.drips.filter(drip => drip.cell.middle().y > middle),
      drip => (drip.id, drip.cell.row),
    )

    march.tick()
    expect march.water.drips.all(drip => drip.cell.row >= (lower.get(drip.id) else 0))
  }
}

// The ids of the drips that are straight above some of the outline, and below none of it.
fn drips_over(march: Parade, outline: Shape) -> List<Int> {
  on_its_side = Shape { rings: outline.rings.map(ring => ring.map(spot => Point(spot.y, spot.x))) }
  march.water.drips
    .filter(drip => {
      spot = drip.cell.middle()
      on_its_side.crossings(spot.x).first() is some(top) and spot.y < top
    })
    .map(drip => drip.id)
}

test "a roof that's lowered into a full bowl has the water go round it, and loses none" {
  set_time_limit(180s)
  var march = with_a_full_bowl()
  march.column.hand(1, snip(:poppy, :roof))
  march.column.hold(1, Grip { height: 250 })
  settle(edit march)
  march.column.move(1, 440)
  march.column.hold(1, Grip { height: 250, lean: 60 })
  settle(edit march)
  puddle = puddle_of(march, 2)
  old_steps = Map.of(march.water.drips, drip => (drip.id, drip.route.size))
  expect puddle.size > 200

  kind = each(Tick.rain, Tick.pause, Tick.late_undo)
  march.column.hold(1, Grip { height: 80, lean: 60 })
  for _ in 0..30 {
    match kind {
      :rain => march.tick()
      :pause => march.tick_in_a_pause()
      :late_undo => march.tick_for_a_late_undo()
    }
  }

  // Whatever is over the roof has been past its tip.
  roof = outline_of(march, 1)
  (over, tip) = (drips_over(march, roof), roof.bounds().right)
  drips = march.water.drips.filter(drip => puddle.has(drip.id))
  expect drips.map(drip => drip.id) == puddle
  for drip in drips.filter(drip => over.has(drip.id)) {
    since = drip.route[(old_steps.get(drip.id) else panic("it's new")) - 1..]
    expect since.any(step => step.cell.middle().x > tip)
  }
}

test "a puddle falls when its bowl is swapped for a whole poppy, and none gets on top" {
  set_time_limit(180s)
  var march = with_a_full_bowl()
  puddle = puddle_of(march, 2)
  march.column.hand(2, whole(:poppy))
  for _ in 0..80 {
    march.tick()
    expect drips_over(march, outline_of(march, 2)).count(id => puddle.has(id)) == 0
  }

  expect not march.water.drips.any(drip => puddle.has(drip.id))
}

test "in a pause, a full bowl keeps every drip as it's carried, raised and lowered" {
  set_time_limit(180s)
  var march = with_a_full_bowl()
  puddle = puddle_of(march, 2)
  march.column.move(2, 1040)
  for height in [80, 200, 20] {
    march.column.hold(2, Grip { height })
    settle(edit march)
    kept = puddle_of(march, 2)
    expect puddle.count(id => not kept.has(id)) == 0
  }
}

test "a bowl that's rocked and carried about lets no drip through" {
  set_time_limit(120s)
  var march = Parade(1)
  march.weather = :downpour
  march.column.hand(2, snip(each(:poppy, :cornflower, :buttercup, :daisy), :bowl))
  run_for(edit march, 4)
  for tilt in [3, -17, 25, -1, 12, -40] {
    march.column.hold(2, Grip { tilt, lean: tilt * 2, height: 120 + tilt * 2 })
    for _ in 0..12 { march.tick() }
    expect march.water.drips.all(drip => drip.route.all(step => step.motion != :soaked))
  }
}
