import ./ink { Hue }

fn hue_after(flowers: [Flower]) -> Hue {
  var water = clear
  for flower in flowers { water = water.mixed_with(dye_of(flower)) }
  water.hue()
}

test "dyes mix as paints do" {
  expect hue_after([:poppy, :buttercup]) == :orange
  expect hue_after([:cornflower, :buttercup]) == :green
  expect hue_after([:poppy, :cornflower, :buttercup]) == :brown
  expect hue_after([:cornflower, :cornflower]) == :blue
}

test "a daisy leaves clear water clear, and makes any color pale" {
  expect hue_after([:daisy]) == :clear
  expect hue_after([:daisy, :poppy]) == :pink
  expect hue_after([:poppy, :cornflower, :daisy]) == :lilac
}

test "the order of the petals doesn't change the color" (flowers: List<Flower>) {
  expect hue_after(flowers) == hue_after(flowers.reversed())
}

test "all that's drawn of a flower can be cut, and nothing beyond its tips" {
  for flower in Flower.all {
    for petal in 0..flower.petal_count {
      expect flower.petal_outline(petal).all(corner => flower.contains(corner * 0.99))
      expect not flower.contains(polar(radius + 1.0, flower.petal_angle(petal)))
    }
  }
}
