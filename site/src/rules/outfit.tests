import ./field { Field, ground_row, rows }
import ./helpers { drip_across, splash_on, stance_for }

fn stripes(outfit: Outfit) -> List<Hue> {
  outfit.stains.sorted_by(stain => stain.patch).map(stain => stain.hue())
}

test "three drips make a stripe, and a new color takes the oldest once all are dyed" {
  var outfit = Outfit()
  splash_on(edit outfit, :stockings, drip_across([:poppy]), 6)
  expect stripes(outfit) == [:red, :red]
  splash_on(edit outfit, :stockings, drip_across([:cornflower]), 7)
  expect stripes(outfit) == [:blue, :red, :blue, :blue]
}

fn drips_on(outfit: Outfit, garment: Garment) -> List<Int?> {
  outfit.patches_of(garment).map(stain => stain?.drip.id)
}

test "each patch keeps the latest drip that dyed it, and its place, until it rinses out" {
  var outfit = Outfit()
  outfit.splash(:stockings, drip_across([:poppy], id: 1))
  outfit.splash(:stockings, drip_across([:cornflower], id: 2))
  expect drips_on(outfit, :stockings) == [1, 2, none, none]
  outfit.splash(:stockings, drip_across([:cornflower], id: 3))
  expect drips_on(outfit, :stockings) == [1, 3, none, none]
  splash_on(edit outfit, :stockings, drip_across([], id: 4), 40)
  expect drips_on(outfit, :stockings) == [none, 3, none, none]
}

test "sixty clear drips rinse a soaked cap, and leave the skirt alone" {
  var outfit = Outfit()
  splash_on(edit outfit, :cap, drip_across([:poppy]), 3)
  splash_on(edit outfit, :skirt, drip_across([:buttercup]), 1)
  splash_on(edit outfit, :cap, drip_across([]), 59)
  expect stripes(outfit) == [:red, :yellow]
  outfit.splash(:cap, drip_across([:daisy]))
  expect stripes(outfit) == [:yellow]
}

// Lets a drip fall all the way down an ant, this far ahead of her middle.
fn trickle_down(edit outfit: Outfit, take drop: Drip, ahead: F64) {
  (wearer, open_air) = (Stance { x: drop.cell.middle().x - ahead }, Field())
  while drop.cell.row < ground_row {
    drop.flow(open_air, false)
    outfit.stand_in([drop], wearer)
  }
}

fn strengths(outfit: Outfit) -> List<(Garment, Int)> {
  outfit.stains.map(stain => (stain.garment, stain.strength))
}

test "a drip counts once for each garment on its way down, and for none that it misses" {
  var outfit = Outfit()
  trickle_down(edit outfit, drip_across([:poppy], down_to: 0), 8.0)
  expect strengths(outfit) == [(:cap, 20), (:vest, 12), (:stockings, 40)]
  trickle_down(edit outfit, Drip(0, 5), 30.0)
  expect strengths(outfit) == [(:cap, 19), (:vest, 12), (:stockings, 39)]
  for ahead in [-62.0, -55.0, 55.0, 61.0] {
    trickle_down(edit outfit, drip_across([:poppy], down_to: 0), ahead)
  }

  expect strengths(outfit)[3..] == [(:skirt, 25), (:feelers, 20)]
}

test "more of the same color keeps a soaked vest soaked" {
  var outfit = Outfit()
  splash_on(edit outfit, :vest, drip_across([:poppy]), 7)
  expect strengths(outfit) == [(:vest, 36), (:vest, 36)]

  splash_on(edit outfit, :vest, drip_across([]), 2)
  outfit.splash(:vest, drip_across([:poppy]))
  expect strengths(outfit) == [(:vest, 34), (:vest, 36)]
}

test "an ant who walks into a red drip is dyed by it" {
  var outfit = Outfit(), drop = drip_across([:poppy], down_to: 89)
  for ahead in [46.0, 34.0, 22.0] {
    drop.flow(Field(), false)
    outfit.stand_in([drop], Stance { x: drop.cell.middle().x - ahead })
  }

  expect strengths(outfit) == [(:cap, 20)]
}

test "a drip counts each time that it comes onto a garment, however she walks and turns" (
  start: i8,
  walk: [(i8, Bool); 8],
) {
  var outfit = Outfit(), drop = drip_across([:poppy]), doses = Map<Garment, Int>()
  open_air = Field()

  var wearer = Stance { x: drop.cell.middle().x + F64(start) / 2.0 }, was_on: Garment? = none
  while drop.cell.row < ground_row {
    (pace, is_facing_back) = walk[(drop.cell.row - rows) / 5]
    wearer = Stance { x: wearer.x + F64(pace % 13), is_facing_back }
    drop.flow(open_air, wearer.garment_at(drop.cell.middle()) is not none)
    outfit.stand_in([drop], wearer)

    is_on = wearer.garment_at(drop.cell.middle())
    if is_on is some(garment) and is_on != was_on { doses.get_or_insert(garment, 0) += 1 }
    was_on = is_on
  }

  for garment in Garment.all {
    soaked = outfit.stains.filter(stain => stain.garment == garment).sum(stain => stain.strength)
    expect soaked == (doses.get(garment) else 0) * garment.dose
  }
}

test "what she wore between two drips of the same tick is reported" {
  (red, blue) = (drip_across([:poppy], id: 1), drip_across([:cornflower], id: 2))
  var outfit = Outfit()
  wearer = stance_for(:skirt, red)
  expect outfit.stand_in([red, blue], wearer).map(stripes) == [[:red], [:red, :blue]]
  expect outfit.stand_in([red, blue], wearer).is_empty()
}
