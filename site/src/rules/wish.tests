import ./helpers { drip_across, splash_on }
import ./outfit { Outfit }

test "the wishes are those of the owner's table" {
  rows = List.filled_by(rounds, round => {
    List.filled_by(sisters, id => wish_of(round, id).words()).join(", ")
  })

  expect rows == [
    "a red skirt, a blue cap, a yellow vest, red stockings, blue feelers, a yellow cap",
    "purple stockings, green feelers, a pink skirt, an orange cap, a sky vest, a cream skirt",
    "a mint cap, a lilac skirt, brown stockings, a peach vest, a brown cap, fawn feelers",
  ]
}

test "a drip that crosses the flowers for a color is that color, in either order" {
  for hue in Hue.all {
    expect drip_across(flowers_for(hue)).ink.hue() == hue
    expect drip_across(flowers_for(hue).reversed()).ink.hue() == hue
  }
}

test "three red stripes aren't red stockings, with a plain or a pink one" {
  wish = Wish { garment: :stockings, hue: :red }
  var outfit = Outfit()
  splash_on(edit outfit, :skirt, drip_across([:poppy]), 12)
  expect wish.progress(outfit.blots()) == 0
  splash_on(edit outfit, :stockings, drip_across([:poppy]), 9)
  splash_on(edit outfit, :stockings, drip_across([:poppy, :daisy]), each(0, 1))
  expect wish.progress(outfit.blots()) == 3 and not wish.is_worn(outfit.blots())
}

test "the faintest stripe counts, until it has rinsed out" {
  wish = Wish { garment: :stockings, hue: :red }
  var outfit = Outfit()
  splash_on(edit outfit, :stockings, drip_across([:poppy]), 10)
  splash_on(edit outfit, :stockings, drip_across([]), 39)
  expect outfit.blots().last()?.strength == 1
  expect wish.progress(outfit.blots()) == 4 and wish.is_worn(outfit.blots())
  splash_on(edit outfit, :stockings, drip_across([]), 1)
  expect wish.progress(outfit.blots()) == 3 and not wish.is_worn(outfit.blots())
}
