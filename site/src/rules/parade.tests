import ./helpers { run_for, strip_of, whole }
import ./petal { Grip }

// Lets one drip fall as far as this cell. Only the parade's own tests can reach its water.
pub fn hang_a_drip(edit march: Parade, cell: Cell) {
  march.water.rain_on(cell.column)
  for _ in 0..cell.row { _ = march.water.flow(_ => false) }
}

test "the ground is marked wet where a drip lands, even under a roof that's just gone up" {
  var march = Parade(1)
  march.weather = :downpour
  run_for(edit march, 2)
  march.column.hand(2, strip_of(:daisy))
  run_for(edit march, 1)
  under = march.ground.splashes.filter(splash => 460.0 < splash.x() < 630.0)
  expect under.size > 5 and under.all(splash => not march.water.is_rained_on[splash.column])
  expect under.all(splash => not march.ground.is_dry_between(splash.x(), splash.x()))
  run_for(edit march, 3)
  expect march.ground.is_dry_between(460.0, 630.0)
}

test "no drip falls through a whole poppy that's leaned out at the very front" {
  var march = Parade(1)
  march.weather = :downpour
  march.column.hand(5, whole(:poppy))
  march.column.move(5, 1040)
  march.column.hold(5, Grip { tilt: 20, lean: 60 })
  run_for(edit march, 1)
  poppy = march.column.ants[5].petal?.outline() else panic("she dropped it")
  for _ in 0..3 * ticks_per_second {
    march.tick()
    expect not march.water.drips.any(drip => poppy.contains(drip.cell.middle()))
  }
}
