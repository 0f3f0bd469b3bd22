// The four flowers: the dye in each, and the shape that the scissors find. A flower's heart is at
// the origin.
import math { pi }
import ./ink { Ink, clear }
import ./point { Point, polar, turn_between }

pub const radius = 108.0

// `spread` is how many degrees a petal reaches to each side of its middle.
pub table Flower | petal_count: Int | spread: F64 {
  poppy          | 5                | 56.0
  cornflower     | 9                | 24.0
  buttercup      | 5                | 44.0
  daisy          | 15               | 14.0
}

pub table dye_of(flower: Flower) -> Ink {
  :poppy      => Ink { red: true }
  :cornflower => Ink { blue: true }
  :buttercup  => Ink { yellow: true }
  :daisy      => Ink { white: true }
}

// Water leaving a poppy is red, and turns purple across a cornflower.
claim clear.mixed_with(dye_of(:poppy)).hue() == :red
claim clear.mixed_with(dye_of(:poppy)).mixed_with(dye_of(:cornflower)).hue() == :purple

pub fn Flower.petal_angle(self, petal: Int) -> F64 { F64(petal) * 360.0 / F64(@petal_count) - 90.0 }

// How far a petal's edge is from the heart. `across` goes from -1 at one side to 1 at the other.
fn Flower.edge(self, across: F64) -> F64 {
  fullness = max(1.0 - across * across, 0.0)
  radius * match self {
    :poppy => fullness.pow(0.26) * (0.98 + 0.02 * (across * 7.0 * pi).cos())
    :cornflower => fullness.pow(0.16) * (0.86 + 0.28 * ((across * 2.0).floor_mod(1.0) - 0.5).abs())
    :buttercup => fullness.pow(0.3)
    :daisy => fullness.pow(0.22)
  }
}

pub fn Flower.petal_outline(self, petal: Int) -> List<Point> {
  List.filled_by(81, step => {
    across = F64(step) / 40.0 - 1.0
    polar(@edge(across), @petal_angle(petal) + across * @spread)
  })
}

pub fn Flower.contains(self, point: Point) -> Bool {
  (length, degrees) = (point.length(), point.degrees())
  for petal in 0..@petal_count {
    across = turn_between(@petal_angle(petal), degrees) / @spread
    if across.abs() < 1.0 and length <= @edge(across) { return true }
  }

  false
}
