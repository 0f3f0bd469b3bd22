import ./helpers { drip_from }

fn splash_times(edit outfit: Outfit, garment: Garment, drop: Drip, count: Int) {
  for _ in 0..count { outfit.splash(garment, drop) }
}

fn stripes(outfit: Outfit) -> List<Hue> {
  outfit.stains.sorted_by(stain => stain.patch).map(stain => stain.hue())
}

test "three drips make a stripe, and a new color takes the oldest once all are dyed" {
  var outfit = Outfit()
  splash_times(edit outfit, :stockings, drip_from(:poppy), 6)
  expect stripes(outfit) == [:red, :red]
  splash_times(edit outfit, :stockings, drip_from(:cornflower), 7)
  expect stripes(outfit) == [:blue, :red, :blue, :blue]
}

test "sixty clear drips rinse a soaked cap, and leave the skirt alone" {
  var outfit = Outfit()
  splash_times(edit outfit, :cap, drip_from(:poppy), 3)
  splash_times(edit outfit, :skirt, drip_from(:buttercup), 1)
  splash_times(edit outfit, :cap, Drip(0, 0), 59)
  expect stripes(outfit) == [:red, :yellow]
  outfit.splash(:cap, drip_from(:daisy))
  expect stripes(outfit) == [:yellow]
}
