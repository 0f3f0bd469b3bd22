// How the sisters and their puddles get back after an Undo.
import ./column { Column }
import ./helpers { puddle_of, run_for, settle, with_a_full_bowl }
import ./parade { Parade, ticks_per_second }
import ./petal { Grip }
import ./scissors { snip }

test "a bowl that's sent back to where it was takes its puddle along" {
  var march = with_a_full_bowl()
  (before, puddle) = (march.column.layout(), puddle_of(march, 2))
  march.column.move(2, 580)
  for _ in 0..10 { march.move_ants() }
  march.column.restore(before)
  for _ in 0..10 { march.move_ants() }
  expect puddle.size > 36 and puddle_of(march, 2) == puddle
}

test "a bowl that's brought back in a pause catches the puddle that it left hanging" {
  set_time_limit(120s)
  var march = with_a_full_bowl()
  (before, puddle) = (march.column.layout(), puddle_of(march, 2))
  march.column.put_down(2)
  settle(edit march)
  march.column.restore(before)
  settle(edit march)
  run_for(edit march, 1)
  expect puddle_of(march, 2).count(id => puddle.has(id)) > 200
}

test "even a helper is back from the far end within two seconds, and then ambles again" {
  var column = Column()
  column.hand(4, snip(:poppy, :bowl))
  column.hand(5, snip(:poppy, :roof))
  column.weigh([0, 0, 0, 0, 50, 0])
  for _ in 0..200 {
    column.bear_in_the_rain()
    column.march()
  }

  (before, pose) = (column.layout(), column.ants[5].petal?.pose)
  expect column.ants[5].stance.x == 840.0 + 88.0
  column.move(5, 0)
  column.hold(5, Grip { tilt: 180, lean: -60, height: 250 })
  for _ in 0..200 { column.march() }

  column.restore(before)
  for _ in 0..2 * ticks_per_second { column.march() }
  expect column.ants.map(ant => ant.stance.x) == [248.0, 396.0, 544.0, 692.0, 840.0, 840.0 + 88.0]
  expect column.ants[5].petal?.pose == pose

  column.step(4, false)
  column.march()
  expect column.ants[5].stance.x == 840.0 + 88.0 - 2.0
}

test "the rain only falls behind if the computer is late, and an Undo is under way" {
  is_paused = each(false, true)
  usual = if is_paused { "pause" } else { "rain" }
  var march = Parade(1)
  before = march.column.layout()
  march.column.move(0, 1040)
  expect march.next_tick(is_paused, true).name == usual

  settle(edit march)
  march.column.restore(before)
  expect march.next_tick(is_paused, false).name == usual
  expect march.next_tick(is_paused, true) == :late_undo
  settle(edit march)
  expect march.next_tick(is_paused, true).name == usual
}

test "a late Undo gets the sisters back while the rain hangs still" {
  var march = Parade(1)
  before = march.column.layout()
  march.column.move(0, 1040)
  run_for(edit march, 2)
  rain = march.water.drips.map(drip => (drip.id, drip.cell))

  march.column.restore(before)
  for _ in 0..2 * ticks_per_second { march.tick_for_a_late_undo() }
  expect march.column.ants.map(ant => ant.stance.x) == [248.0, 396.0, 544.0, 692.0, 840.0, 988.0]
  expect rain.size > 50 and march.water.drips.map(drip => (drip.id, drip.cell)) == rain
}

test "a late Undo doesn't take a new bowl for empty, as a pause does" {
  set_time_limit(120s)
  var march = with_a_full_bowl()
  march.column.hand(2, snip(:poppy, :bowl))
  before = march.column.layout()
  march.column.step(0, true)
  march.column.restore(before)
  for _ in 0..10 { march.tick_for_a_late_undo() }
  expect march.column.ants[3].is_helping
  march.tick_in_a_pause()
  expect not march.column.ants[3].is_helping
}
