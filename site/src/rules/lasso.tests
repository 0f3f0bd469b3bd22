import random
import ./point { polar }

// A slow model: a line surrounds just what's inside the loops from each crossing back to itself.
fn loops_of(drawn: [Point]) -> List<Shape> {
  var found = List<Shape>()
  for late in 2..drawn.size - 1 {
    for early in 0..late - 1 {
      (one, other) = (drawn[early + 1] - drawn[early], drawn[late + 1] - drawn[late])
      apart = drawn[late] - drawn[early]
      along_one = cross(apart, other) / cross(one, other)
      along_other = cross(apart, one) / cross(one, other)
      if 0.0 < along_one < 1.0 and 0.0 < along_other < 1.0 {
        found.push(Shape { rings: [drawn[early + 1..=late] + [drawn[early] + one * along_one]] })
      }
    }
  }

  found
}

fn cross(one: Point, other: Point) -> F64 { one.x * other.y - one.y * other.x }

fn anywhere(edit dice: random.Rng) -> Point {
  Point(dice.float() - 0.5, dice.float() - 0.5) * 260.0
}

// Puts a blot at each corner, so that one which all but touches another line crosses it.
fn blotted(drawn: [Point]) -> List<Point> {
  drawn.flat_map(corner => {
    [corner] + List.filled_by(12, at => corner + polar(3.0, F64(at) * 33.0)) + [corner]
  })
}

test "a lasso surrounds what the model does, and closes only the thinnest cracks" (seed: u64) {
  set_time_limit(120s)
  var dice = random.new(seed)
  drawn = List.filled_by(3 + dice.below(10), _ => anywhere(edit dice))
  (lasso, model, ink) = (Lasso([drawn]), loops_of(drawn), in_steps(drawn))
  generous = loops_of(blotted(drawn))
  for _ in 0..500 {
    spot = anywhere(edit dice)
    if model.any(ring => ring.contains(spot)) {
      expect lasso.surrounds(spot)
    } else if not generous.any(ring => ring.contains(spot)) {
      expect not lasso.surrounds(spot) or ink.any(mark => mark.distance_to(spot) < 2.0)
    }
  }
}

test "a line along the dots surrounds none of them, even if it's retraced" {
  to = each(Point(80.0, 0.0), Point(0.0, 80.0), Point(80.0, 80.0))
  lasso = Lasso([[-to, to, -to]])
  for step in -40..=40 { expect not lasso.surrounds(to / 40.0 * F64(step)) }
}
