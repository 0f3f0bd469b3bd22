import ./column { partner_of }
import ./field { cell_at }
import ./helpers { newest, piece_of, rectangle, run_for, strip_of, whole }
import ./ink { Hue }
import ./petal { Grip }
import ./point { Point }
import ./scissors { snip }
import ./shape { Shape }

// The second ant's poppy ends at about x = 550, which is over the head of the third.
fn gutter_onto_a_neighbor() -> Parade {
  var march = Parade(1)
  march.column.hand(1, strip_of(:poppy))
  march.column.hold(1, Grip { tilt: 12, lean: 60 })
  run_for(edit march, 8)
  march
}

test "plain rain dyes nobody" {
  var march = Parade(1)
  run_for(edit march, 10)
  expect march.water.fallen == 420
  expect march.column.ants.all(ant => ant.outfit.stains.is_empty())
}

test "a gutter dyes the ant that it pours on, from her cap down to her stockings" {
  march = gutter_onto_a_neighbor()
  expect march.column.ants.filter(ant => not ant.outfit.stains.is_empty()).map(ant => ant.id)
    == [1, 2]

  // The strip's blunt high end slopes backward, so a little runs off there onto its bearer's skirt.
  expect march.column.ants[1].outfit.stains.all(stain => stain.drip.cell.column == 88)

  dyed = march.column.ants[2]
  expect newest(dyed.outfit, :cap)?.hue() == :red and newest(dyed.outfit, :stockings)?.hue() == :red
  expect newest(dyed.outfit, :skirt) is none
  for stain in dyed.outfit.stains {
    expect stain.drip.crossed == [:poppy]
    expect dyed.stance.garment_at(stain.drip.cell.middle()) == stain.garment
  }
}

test "once the petal is put down, the rain slowly rinses her" {
  var march = gutter_onto_a_neighbor()
  march.column.put_down(1)
  run_for(edit march, 15)
  expect newest(march.column.ants[2].outfit, :cap) is not none
  run_for(edit march, 60)
  expect march.column.ants[2].outfit.stains.is_empty()
}

fn run_until(edit march: Parade, is_done: fn(Parade) -> Bool) -> Bool {
  for _ in 0..30 * ticks_per_second {
    if is_done(march) { return true }
    march.tick()
  }

  false
}

test "an ant with a full bowl wobbles until her sister comes, who leaves when it's tipped out" {
  (heavy, helper, home) = each((2, 3, 692.0), (3, 2, 544.0))
  var march = Parade(1)
  march.column.hand(heavy, snip(:poppy, :bowl))
  expect run_until(edit march, now => now.column.ants[heavy].effort is :wobbling(_))
  expect march.water.drips.count(drip => drip.is_pooled()) >= 36
  expect march.column.ants[helper].stance.x == home

  expect run_until(edit march, now => now.column.ants[heavy].effort is not :wobbling(_))
  expect march.column.ants[heavy].effort == :steadied
  expect march.column.ants[3].stance.x - march.column.ants[2].stance.x == 88.0

  march.column.hold(heavy, Grip { tilt: 70 })
  run_for(edit march, 4)
  expect march.column.ants[heavy].effort == :easy and march.column.ants[helper].stance.x == home
}

test "if all six have too much to carry, all six are helped" {
  set_time_limit(120s)
  var march = Parade(1)
  for id in 0..sisters { march.column.hand(id, snip(:poppy, :bowl)) }
  expect run_until(edit march, now => now.column.ants.all(ant => ant.effort == :steadied))
}

test "an ant who hurries along with a bowl takes all of its puddle with her" {
  var march = Parade(1)
  march.column.hand(2, snip(:poppy, :bowl))
  run_for(edit march, 5)
  puddle = march.water.drips.filter(drip => drip.is_pooled()).map(drip => drip.id)
  expect puddle.size > 15

  march.column.move(2, 900)
  march.column.hold(2, Grip { height: 200 })
  run_for(edit march, 4)
  expect march.water.drips.count(drip => puddle.has(drip.id)) == puddle.size
}

test "a puddle doesn't jump down into a new bowl, even one that's just like the old" {
  var march = Parade(1)
  march.column.hand(2, snip(:poppy, :bowl))
  march.column.hold(2, Grip { lean: 60, height: 220 })
  run_for(edit march, 4)
  puddle = march.water.drips.filter(drip => drip.is_pooled()).map(drip => (drip.id, drip.cell))
  expect puddle.size > 10

  march.column.hand(2, snip(each(:daisy, :poppy), :bowl))
  march.move_ants()
  expect march.water.drips.count(drip => puddle.has((drip.id, drip.cell))) == puddle.size
}

test "the ground is marked wet where a drip lands, even under a roof that's just gone up" {
  var march = Parade(1)
  march.weather = :downpour
  run_for(edit march, 2)
  march.column.hand(2, strip_of(:daisy))
  run_for(edit march, 1)
  under = march.ground.splashes.filter(splash => 460.0 < splash.x() < 630.0)
  expect under.size > 5 and under.all(splash => not march.water.is_rained_on[splash.column])
  expect under.all(splash => not march.ground.is_dry_between(splash.x(), splash.x()))
  run_for(edit march, 3)
  expect march.ground.is_dry_between(460.0, 630.0)
}

test "where two petals overlap, water takes the dye of the one that shows" {
  var march = Parade(1), hues = Set<Hue>()
  march.column.hand(1, strip_of(:poppy))
  march.column.hand(2, strip_of(:cornflower))
  for _ in 0..8 * ticks_per_second {
    march.tick()

    // The poppy is drawn over the cornflower, and this is what runs off its free end.
    for splash in march.ground.splashes {
      if 290.0 < splash.x() < 300.0 and splash.hue != :clear { hues.add(splash.hue) }
    }
  }

  expect hues == Set.of([Hue.red])
}

test "no drip falls through a whole poppy that's leaned out at the very front" {
  var march = Parade(1)
  march.weather = :downpour
  march.column.hand(5, whole(:poppy))
  march.column.move(5, 1040)
  march.column.hold(5, Grip { tilt: 20, lean: 60 })
  run_for(edit march, 1)
  poppy = march.column.ants[5].petal?.outline() else panic("she dropped it")
  for _ in 0..3 * ticks_per_second {
    march.tick()
    expect not march.water.drips.any(drip => poppy.contains(drip.cell.middle()))
  }
}

test "a helper keeps up with a sister who takes a step, and doesn't run home" {
  var march = Parade(1)
  march.column.hand(2, snip(:poppy, :bowl))
  expect run_until(edit march, now => now.column.ants[2].effort == :steadied)
  run_for(edit march, 1)

  march.column.step(2, false)
  for _ in 0..10 { march.tick() }
  expect march.column.ants[3].stance.x == 528.0 + 88.0 and march.column.ants[2].effort == :steadied
}

// In a pause, the ants go where they're put and the rain hangs still.
fn settle(edit march: Parade) {
  for _ in 0..50 { march.tick_in_a_pause() }
}

fn outline_of(march: Parade, id: Int) -> Shape {
  march.column.ants[march.column.rank_of(id)].petal?.outline() else panic("she has no petal")
}

// Dot's square spans x 494 to 594 and y 138 to 238, and one drip hangs at the spot.
fn square_and_drip(spot: Point) -> Parade {
  var march = Parade(1)
  march.column.hand(2, piece_of(:poppy, rectangle(-50.0, -50.0, 50.0, 50.0)))
  march.column.carry_to(2, Point(440.0, 188.0))
  settle(edit march)
  march.water.rain_on(cell_at(spot).column)
  for _ in 0..cell_at(spot).row { _ = march.water.flow(_ => false) }

  march.column.move(2, 544)
  march.column.hold(2, Grip { height: 120 })
  settle(edit march)
  expect march.water.drips.map(drip => drip.cell.middle()) == [spot]
  march
}

test "a square pushes a drip ahead of it or under it, and only lifts one that's above it" {
  (spot, grip, end) = each(
    (Point(606.0, 222.0), Grip { height: 120, lean: 16 }, Point(614.0, 222.0)),
    (Point(546.0, 250.0), Grip { height: 100 }, Point(546.0, 262.0)),
    (Point(546.0, 126.0), Grip { height: 140 }, Point(546.0, 114.0)),
  )

  var march = square_and_drip(spot)
  march.column.hold(2, grip)
  settle(edit march)
  expect march.water.drips.map(drip => drip.cell.middle()) == [end]
  expect march.water.drips[0].route.last()?.cell == cell_at(end)
}

test "a whole poppy that's walked through a shower lifts no drip from its lower half" {
  set_time_limit(120s)
  var march = Parade(1)
  march.column.hand(2, whole(:poppy))
  march.column.hold(2, Grip { height: 120 })
  run_for(edit march, 3)
  middle = outline_of(march, 2).bounds().middle().y

  march.column.move(2, 1040)
  for _ in 0..60 {
    lower = Map.of(
      march.water.drips.filter(drip => drip.cell.middle().y > middle),
      drip => (drip.id, drip.cell.row),
    )

    march.tick()
    expect march.water.drips.all(drip => drip.cell.row >= (lower.get(drip.id) else 0))
  }
}

fn with_a_full_bowl() -> Parade {
  var march = Parade(1)
  march.weather = :downpour
  march.column.hand(2, snip(:cornflower, :bowl))
  run_for(edit march, 40)
  march
}

fn puddle_of(march: Parade, id: Int) -> List<Int> {
  march.water.drips.filter(drip => march.water.bearer_of(drip) == id).map(drip => drip.id)
}

// The ids of the drips that are straight above some of the outline, and below none of it.
fn drips_over(march: Parade, outline: Shape) -> List<Int> {
  on_its_side = Shape { rings: outline.rings.map(ring => ring.map(spot => Point(spot.y, spot.x))) }
  march.water.drips
    .filter(drip => {
      spot = drip.cell.middle()
      on_its_side.crossings(spot.x).first() is some(top) and spot.y < top
    })
    .map(drip => drip.id)
}

test "a roof that's lowered into a full bowl has the water go round it, and loses none" {
  set_time_limit(180s)
  var march = with_a_full_bowl()
  march.column.hand(1, snip(:poppy, :roof))
  march.column.hold(1, Grip { height: 250 })
  settle(edit march)
  march.column.move(1, 440)
  march.column.hold(1, Grip { height: 250, lean: 60 })
  settle(edit march)
  puddle = puddle_of(march, 2)
  old_steps = Map.of(march.water.drips, drip => (drip.id, drip.route.size))
  expect puddle.size > 200

  is_paused = each(false, true)
  march.column.hold(1, Grip { height: 80, lean: 60 })
  for _ in 0..30 {
    if is_paused { march.move_ants() } else { march.tick() }
  }

  // Whatever is over the roof has been past its tip.
  roof = outline_of(march, 1)
  (over, tip) = (drips_over(march, roof), roof.bounds().right)
  drips = march.water.drips.filter(drip => puddle.has(drip.id))
  expect drips.map(drip => drip.id) == puddle
  for drip in drips.filter(drip => over.has(drip.id)) {
    since = drip.route[(old_steps.get(drip.id) else panic("it's new")) - 1..]
    expect since.any(step => step.cell.middle().x > tip)
  }
}

test "a puddle falls when its bowl is swapped for a whole poppy, and none gets on top" {
  set_time_limit(180s)
  var march = with_a_full_bowl()
  puddle = puddle_of(march, 2)
  march.column.hand(2, whole(:poppy))
  for _ in 0..80 {
    march.tick()
    expect drips_over(march, outline_of(march, 2)).count(id => puddle.has(id)) == 0
  }

  expect not march.water.drips.any(drip => puddle.has(drip.id))
}

test "in a pause, a full bowl keeps every drip as it's carried, raised and lowered" {
  set_time_limit(180s)
  var march = with_a_full_bowl()
  puddle = puddle_of(march, 2)
  march.column.move(2, 1040)
  for height in [80, 200, 20] {
    march.column.hold(2, Grip { height })
    settle(edit march)
    kept = puddle_of(march, 2)
    expect puddle.count(id => not kept.has(id)) == 0
  }
}

test "a bowl that's rocked and carried about lets no drip through" {
  set_time_limit(120s)
  var march = Parade(1)
  march.weather = :downpour
  march.column.hand(2, snip(each(:poppy, :cornflower, :buttercup, :daisy), :bowl))
  run_for(edit march, 4)
  for tilt in [3, -17, 25, -1, 12, -40] {
    march.column.hold(2, Grip { tilt, lean: tilt * 2, height: 120 + tilt * 2 })
    for _ in 0..12 { march.tick() }
    expect march.water.drips.all(drip => drip.route.all(step => step.motion != :soaked))
  }
}

test "a bowl that's sent back to where it was takes its puddle along" {
  var march = with_a_full_bowl()
  (before, puddle) = (march.column.layout(), puddle_of(march, 2))
  march.column.move(2, 580)
  for _ in 0..10 { march.move_ants() }
  march.column.restore(before)
  for _ in 0..10 { march.move_ants() }
  expect puddle.size > 36 and puddle_of(march, 2) == puddle
}

test "even a helper is back from the far end within two seconds, and then ambles again" {
  var column = Column()
  column.hand(4, snip(:poppy, :bowl))
  column.hand(5, snip(:poppy, :roof))
  for _ in 0..200 {
    column.bear([0, 0, 0, 0, 50, 0])
    column.march()
  }

  (before, pose) = (column.layout(), column.ants[5].petal?.pose)
  expect column.ants[5].stance.x == 840.0 + 88.0
  column.move(5, 0)
  column.hold(5, Grip { tilt: 180, lean: -60, height: 250 })
  for _ in 0..200 { column.march() }

  column.restore(before)
  for _ in 0..2 * ticks_per_second { column.march() }
  expect column.ants.map(ant => ant.stance.x) == [248.0, 396.0, 544.0, 692.0, 840.0, 840.0 + 88.0]
  expect column.ants[5].petal?.pose == pose

  column.step(4, false)
  column.march()
  expect column.ants[5].stance.x == 840.0 + 88.0 - 2.0
}

fn with_everyone_helped() -> Parade {
  var march = Parade(1)
  march.weather = :downpour
  for id in 0..sisters { march.column.hand(id, snip(:poppy, :bowl)) }
  expect run_until(edit march, now => now.column.ants.all(ant => ant.effort == :steadied))
  march
}

type Loss = put_down | replaced | replaced_alike | brought_back

test "in a pause, a sister whose piece goes loses her helper, and nobody else does" {
  set_time_limit(120s)
  helped = with_everyone_helped()
  for id in 0..sisters {
    for loss in Loss.all {
      var march = copy helped
      match loss {
        :put_down | :brought_back => march.column.put_down(id)
        :replaced => march.column.hand(id, snip(:daisy, :roof))
        :replaced_alike => march.column.hand(id, snip(:poppy, :bowl))
      }

      if loss == :brought_back { march.column.restore(helped.column.layout()) }
      for _ in 0..2 * ticks_per_second { march.tick_in_a_pause() }
      helper = march.column.ants[partner_of(id)]
      expect helper.stance.x == F64(march.column.places[helper.id])
        and not helper.stance.is_facing_back
      expect march.column.ants.filter(ant => not ant.is_helping).map(ant => ant.id) == [helper.id]

      // She doesn't wobble under the weight of the piece that has gone.
      march.tick()
      if loss is :put_down | :replaced { expect march.column.ants[id].effort == :easy }
    }
  }
}

test "a bowl that's brought back in a pause catches the puddle that it left hanging" {
  set_time_limit(120s)
  var march = with_a_full_bowl()
  (before, puddle) = (march.column.layout(), puddle_of(march, 2))
  march.column.put_down(2)
  settle(edit march)
  march.column.restore(before)
  settle(edit march)
  run_for(edit march, 1)
  expect puddle_of(march, 2).count(id => puddle.has(id)) > 200
}

test "in the rain, a helper stays while a new bowl catches the old one's puddle" {
  set_time_limit(120s)
  var march = with_a_full_bowl()
  march.column.hand(2, snip(:poppy, :bowl))
  for _ in 0..2 * ticks_per_second {
    march.tick()
    expect march.column.ants[3].is_helping
  }

  expect puddle_of(march, 2).size > 200
}
