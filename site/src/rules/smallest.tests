import ./flower { Flower }
import ./helpers { newest, roof_with_bowls, run_for, strip_of }
import ./parade { Parade, ticks_per_second }
import ./petal { Grip }
import ./scissors { snip }

// Six gutters, laid like tiles on the two sides of a ridge.
fn under_a_gable() -> Parade {
  var march = Parade(1)
  for id, height in [50, 110, 170, 150, 100, 50] {
    march.column.hand(id, snip(Flower.all[id % 4], :gutter))
    lean = [-24, -12, 0, 0, 0, 8][id]
    march.column.hold(id, Grip { tilt: if id < 3 { -14 } else { 14 }, lean, height })
  }

  march
}

test "under a well laid roof she touches feelers with each in turn, and gets to the front unstained" {
  set_time_limit(120s)
  var march = under_a_gable(), touched = List<Int>()
  for _ in 0..20 * ticks_per_second {
    march.tick()
    if march.smallest.activity is :greeting(id, 0) { touched.push(id) }
  }

  expect touched == [0, 1, 2, 3, 4, 5]
  expect march.smallest.activity == :leading and march.smallest.stance.x == 988.0 + 66.0
  expect march.smallest.outfit.stains.is_empty()
}

test "she waits at a gap in the roof, and runs back when her own shelter goes" {
  set_time_limit(120s)
  var march = under_a_gable()
  march.column.put_down(4)
  run_for(edit march, 16)
  expect march.smallest.activity == :waiting and 692.0 < march.smallest.stance.x < 790.0

  for id in 0..sisters { march.column.put_down(id) }
  run_for(edit march, 4)
  expect march.smallest.stance.x == 248.0 - 80.0 and march.smallest.greeted.is_empty()
}

test "a tile that's lapped the wrong way stops her, though no sky shows" {
  set_time_limit(120s)
  var march = under_a_gable()
  march.column.hold(4, Grip { tilt: 14, height: 200 })
  run_for(edit march, 20)
  expect march.smallest.activity == :waiting and march.smallest.stance.x < 790.0
}

test "she leads from just ahead of the first ant, even if that one has stepped back to help" {
  set_time_limit(120s)
  var march = Parade(1)
  roof_with_bowls(edit march)
  march.column.hold(5, Grip { lean: -40 })
  march.column.hold(0, Grip { lean: -20 })
  run_for(edit march, 25)
  expect march.column.ants[5].is_helping and march.smallest.activity == :leading
}

test "a gutter dyes her too, and the rain rinses her" {
  set_time_limit(120s)
  var march = Parade(1)
  march.weather = :downpour
  march.column.hand(0, strip_of(:cornflower))
  march.column.hold(0, Grip { tilt: -12, lean: 28 })
  run_for(edit march, 6)
  expect newest(march.smallest.outfit, :cap)?.hue() == :blue

  march.column.put_down(0)
  run_for(edit march, 100)
  expect newest(march.smallest.outfit, :cap) is none
}

test "she meets each sister face to face, even while they change places" (moves: [(u8, u8); 4]) {
  var column = Column(), pip = Smallest(column), ground = Ground()
  ground.tick(List.filled(300, false), [])
  for tick in 0..4000 {
    if tick % 150 == 0 and moves.get(tick / 150) is some((who, place)) {
      column.move(Int(who) % sisters, Int(place) * 5)
    }

    column.march()
    counted = pip.greeted.size
    pip.tick(column, ground)
    for id in pip.greeted[counted..] {
      expect pip.stance.x - column.ants[column.rank_of(id)].stance.x == 66.0
    }
  }

  expect pip.activity == :leading and pip.greeted.sorted() == [0, 1, 2, 3, 4, 5]
  expect column.ants.all(ant => ant.stance.x < pip.stance.x)
  expect column.ants.map(ant => ant.stance.x) == column.places.map(place => F64(place))
}

test "the leak that's marked is the one that stops her, and open sky isn't one" {
  (wet, marked) = each<(List<Int>, List<(F64, F64)>)>(
    ([100, 103, 200], [(400.0, 404.0)]),
    ([100, 101, 102], [(400.0, 412.0)]),
    ([42], [(168.0, 172.0)]),
    ([20], []),
    (List.filled_by(300, column => column), []),
  )
  var column = Column(), pip = Smallest(column), ground = Ground()
  ground.tick(List.filled_by(300, at => wet.has(at)), [])
  for _ in 0..1000 { pip.tick(column, ground) }
  expect pip.leaks(ground) == marked
}
