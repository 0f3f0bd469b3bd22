import ./helpers { rectangle, run_for, strip_of }
import ./ink { Hue }
import ./petal { Grip }
import ./scissors { cut, snip }

// The second ant's poppy ends at about x = 550, which is over the head of the third.
fn gutter_onto_a_neighbor() -> Parade {
  var march = Parade(1)
  march.column.hand(1, strip_of(:poppy))
  march.column.hold(1, Grip { tilt: 12, lean: 60 })
  run_for(edit march, 8)
  march
}

test "plain rain dyes nobody" {
  var march = Parade(1)
  run_for(edit march, 10)
  expect march.water.fallen == 420
  expect march.column.ants.all(ant => ant.outfit.stains.is_empty())
}

test "a gutter dyes the ant that it pours on, from her cap down to her stockings" {
  march = gutter_onto_a_neighbor()
  expect march.column.ants.filter(ant => not ant.outfit.stains.is_empty()).map(ant => ant.id)
    == [1, 2]

  // The strip's blunt high end slopes backward, so a little runs off there onto its bearer's skirt.
  expect march.column.ants[1].outfit.stains.all(stain => stain.drip.cell.column == 88)

  dyed = march.column.ants[2]
  expect dyed.outfit.newest(:cap)?.hue() == :red and dyed.outfit.newest(:stockings)?.hue() == :red
  expect dyed.outfit.newest(:skirt) is none
  for stain in dyed.outfit.stains {
    expect stain.drip.crossed == [:poppy]
    expect dyed.stance.garment_at(stain.drip.cell.middle()) == stain.garment
  }
}

test "once the petal is put down, the rain slowly rinses her" {
  var march = gutter_onto_a_neighbor()
  march.column.put_down(1)
  run_for(edit march, 15)
  expect march.column.ants[2].outfit.newest(:cap) is not none
  run_for(edit march, 60)
  expect march.column.ants[2].outfit.stains.is_empty()
}

fn run_until(edit march: Parade, is_done: fn(Parade) -> Bool) -> Bool {
  for _ in 0..30 * ticks_per_second {
    if is_done(march) { return true }
    march.tick()
  }

  false
}

test "an ant with a full bowl wobbles until her sister comes, who leaves when it's tipped out" {
  (heavy, helper, home) = each((2, 3, 692.0), (3, 2, 544.0))
  var march = Parade(1)
  march.column.hand(heavy, snip(:poppy, :bowl))
  expect run_until(edit march, now => now.column.ants[heavy].effort is :wobbling(_))
  expect march.water.drips.count(drip => drip.is_pooled()) >= 36
  expect march.column.ants[helper].stance.x == home

  expect run_until(edit march, now => now.column.ants[heavy].effort is not :wobbling(_))
  expect march.column.ants[heavy].effort == :steadied
  expect march.column.ants[3].stance.x - march.column.ants[2].stance.x == 88.0

  march.column.hold(heavy, Grip { tilt: 70 })
  run_for(edit march, 4)
  expect march.column.ants[heavy].effort == :easy and march.column.ants[helper].stance.x == home
}

test "if all six have too much to carry, all six are helped" {
  set_time_limit(120s)
  var march = Parade(1)
  for id in 0..sisters { march.column.hand(id, snip(:poppy, :bowl)) }
  expect run_until(edit march, now => now.column.ants.all(ant => ant.effort == :steadied))
}

test "an ant who hurries along with a bowl takes all of its puddle with her" {
  var march = Parade(1)
  march.column.hand(2, snip(:poppy, :bowl))
  run_for(edit march, 5)
  puddle = march.water.drips.filter(drip => drip.is_pooled()).map(drip => drip.id)
  expect puddle.size > 15

  march.column.move(2, 900)
  march.column.hold(2, Grip { height: 200 })
  run_for(edit march, 4)
  expect march.water.drips.count(drip => puddle.has(drip.id)) == puddle.size
}

test "a puddle doesn't jump down into a new bowl, even one that's just like the old" {
  var march = Parade(1)
  march.column.hand(2, snip(:poppy, :bowl))
  march.column.hold(2, Grip { lean: 60, height: 220 })
  run_for(edit march, 4)
  puddle = march.water.drips.filter(drip => drip.is_pooled()).map(drip => (drip.id, drip.cell))
  expect puddle.size > 10

  march.column.hand(2, snip(each(:daisy, :poppy), :bowl))
  march.move_ants()
  expect march.water.drips.count(drip => puddle.has((drip.id, drip.cell))) == puddle.size
}

test "the ground is marked wet where a drip lands, even under a roof that's just gone up" {
  var march = Parade(1)
  march.weather = :downpour
  run_for(edit march, 2)
  march.column.hand(2, strip_of(:daisy))
  run_for(edit march, 1)
  under = march.ground.splashes.filter(splash => 460.0 < splash.x() < 630.0)
  expect under.size > 5 and under.all(splash => not march.water.is_rained_on[splash.column])
  expect under.all(splash => not march.ground.is_dry_between(splash.x(), splash.x()))
  run_for(edit march, 3)
  expect march.ground.is_dry_between(460.0, 630.0)
}

test "where two petals overlap, water takes the dye of the one that shows" {
  var march = Parade(1), hues = Set<Hue>()
  march.column.hand(1, strip_of(:poppy))
  march.column.hand(2, strip_of(:cornflower))
  for _ in 0..8 * ticks_per_second {
    march.tick()

    // The poppy is drawn over the cornflower, and this is what runs off its free end.
    for splash in march.ground.splashes {
      if 290.0 < splash.x() < 300.0 and splash.hue != :clear { hues.add(splash.hue) }
    }
  }

  expect hues == Set.of([Hue.red])
}

test "no drip falls through a whole poppy that's leaned out at the very front" {
  var march = Parade(1)
  march.weather = :downpour
  march.column.hand(5, cut(:poppy, [], rectangle(-120.0, -120.0, 120.0, 120.0)) else panic("uncut"))
  march.column.move(5, 1040)
  march.column.hold(5, Grip { tilt: 20, lean: 60 })
  run_for(edit march, 1)
  poppy = march.column.ants[5].petal?.outline() else panic("she dropped it")
  for _ in 0..3 * ticks_per_second {
    march.tick()
    expect not march.water.drips.any(drip => poppy.contains(drip.cell.middle()))
  }
}

test "a helper keeps up with a sister who takes a step, and doesn't run home" {
  var march = Parade(1)
  march.column.hand(2, snip(:poppy, :bowl))
  expect run_until(edit march, now => now.column.ants[2].effort == :steadied)
  run_for(edit march, 1)

  march.column.step(2, false)
  for _ in 0..10 { march.tick() }
  expect march.column.ants[3].stance.x == 528.0 + 88.0 and march.column.ants[2].effort == :steadied
}
