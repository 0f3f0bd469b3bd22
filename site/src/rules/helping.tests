// How a heavy puddle calls a helper, and when she goes home.
import ./column { partner_of, sisters }
import ./helpers { puddle_of, roof_with_bowls, run_for, run_until, with_a_full_bowl }
import ./parade { Parade, Weather, ticks_per_second }
import ./petal { Grip }
import ./scissors { snip }

test "an ant with a full bowl wobbles until her sister comes, who leaves when it's tipped out" {
  (heavy, helper, home) = each((2, 3, 692.0), (3, 2, 544.0))
  var march = Parade(1)
  march.column.hand(heavy, snip(:poppy, :bowl))
  expect run_until(edit march, now => now.column.ants[heavy].effort is :wobbling(_))
  expect march.water.drips.count(drip => drip.is_pooled()) >= 36
  expect march.column.ants[helper].stance.x == home

  expect run_until(edit march, now => now.column.ants[heavy].effort is not :wobbling(_))
  expect march.column.ants[heavy].effort == :steadied
  expect march.column.ants[3].stance.x - march.column.ants[2].stance.x == 88.0

  march.column.hold(heavy, Grip { tilt: 70 })
  run_for(edit march, 4)
  expect march.column.ants[heavy].effort == :easy and march.column.ants[helper].stance.x == home
}

// Gives everyone a bowl, and expects that all six come to be held steady.
fn with_everyone_helped(weather: Weather) -> Parade {
  var march = Parade(1)
  march.weather = weather
  roof_with_bowls(edit march)
  expect run_until(edit march, now => now.column.ants.all(ant => ant.effort == :steadied))
  march
}

test "if all six have too much to carry, all six are helped" {
  set_time_limit(120s)
  _ = with_everyone_helped(:shower)
}

test "a helper keeps up with a sister who takes a step, and doesn't run home" {
  var march = Parade(1)
  march.column.hand(2, snip(:poppy, :bowl))
  expect run_until(edit march, now => now.column.ants[2].effort == :steadied)
  run_for(edit march, 1)

  march.column.step(2, false)
  for _ in 0..10 { march.tick() }
  expect march.column.ants[3].stance.x == 528.0 + 88.0 and march.column.ants[2].effort == :steadied
}

type Loss = put_down | replaced | replaced_alike | brought_back

test "in a pause, a sister whose piece goes loses her helper, and nobody else does" {
  set_time_limit(120s)
  helped = with_everyone_helped(:downpour)
  for id in 0..sisters {
    for loss in Loss.all {
      var march = copy helped
      match loss {
        :put_down | :brought_back => march.column.put_down(id)
        :replaced => march.column.hand(id, snip(:daisy, :roof))
        :replaced_alike => march.column.hand(id, snip(:poppy, :bowl))
      }

      if loss == :brought_back { march.column.restore(helped.column.layout()) }
      for _ in 0..2 * ticks_per_second { march.tick_in_a_pause() }
      helper = march.column.ants[partner_of(id)]
      expect helper.stance.x == F64(march.column.places[helper.id])
        and not helper.stance.is_facing_back
      expect march.column.ants.filter(ant => not ant.is_helping).map(ant => ant.id) == [helper.id]

      // She doesn't wobble under the weight of the piece that has gone.
      march.tick()
      if loss is :put_down | :replaced { expect march.column.ants[id].effort == :easy }
    }
  }
}

test "in the rain, a helper stays while a new bowl catches the old one's puddle" {
  set_time_limit(120s)
  var march = with_a_full_bowl()
  march.column.hand(2, snip(:poppy, :bowl))
  for _ in 0..2 * ticks_per_second {
    march.tick()
    expect march.column.ants[3].is_helping
  }

  expect puddle_of(march, 2).size > 200
}
