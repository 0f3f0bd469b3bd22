// How the rain dyes and rinses the sisters as they march.
import ./helpers { newest, run_for, strip_of }
import ./ink { Hue }
import ./parade { Parade, ticks_per_second }
import ./petal { Grip }

// The second ant's poppy ends at about x = 550, which is over the head of the third.
fn gutter_onto_a_neighbor() -> Parade {
  var march = Parade(1)
  march.column.hand(1, strip_of(:poppy))
  march.column.hold(1, Grip { tilt: 12, lean: 60 })
  run_for(edit march, 8)
  march
}

test "plain rain dyes nobody" {
  var march = Parade(1)
  run_for(edit march, 10)
  expect march.water.fallen == 420
  expect march.column.ants.all(ant => ant.outfit.stains.is_empty())
}

test "a gutter dyes the ant that it pours on, from her cap down to her stockings" {
  march = gutter_onto_a_neighbor()
  expect march.column.ants.filter(ant => not ant.outfit.stains.is_empty()).map(ant => ant.id)
    == [1, 2]

  // The strip's blunt high end slopes backward, so a little runs off there onto its bearer's skirt.
  expect march.column.ants[1].outfit.stains.all(stain => stain.drip.cell.column == 88)

  dyed = march.column.ants[2]
  expect newest(dyed.outfit, :cap)?.hue() == :red and newest(dyed.outfit, :stockings)?.hue() == :red
  expect newest(dyed.outfit, :skirt) is none
  for stain in dyed.outfit.stains {
    expect stain.drip.crossed == [:poppy]
    expect dyed.stance.garment_at(stain.drip.cell.middle()) == stain.garment
  }
}

test "once the petal is put down, the rain slowly rinses her" {
  var march = gutter_onto_a_neighbor()
  march.column.put_down(1)
  run_for(edit march, 15)
  expect newest(march.column.ants[2].outfit, :cap) is not none
  run_for(edit march, 60)
  expect march.column.ants[2].outfit.stains.is_empty()
}

test "where two petals overlap, water takes the dye of the one that shows" {
  var march = Parade(1), hues = Set<Hue>()
  march.column.hand(1, strip_of(:poppy))
  march.column.hand(2, strip_of(:cornflower))
  for _ in 0..8 * ticks_per_second {
    march.tick()

    // The poppy is drawn over the cornflower, and this is what runs off its free end.
    for splash in march.ground.splashes {
      if 290.0 < splash.x() < 300.0 and splash.hue != :clear { hues.add(splash.hue) }
    }
  }

  expect hues == Set.of([Hue.red])
}
