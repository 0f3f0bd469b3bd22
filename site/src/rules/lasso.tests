import random
import ./helpers { anywhere, loops_of }
import ./point { polar }

// Puts a blot at each corner, so that one which all but touches another line crosses it.
fn blotted(drawn: [Point]) -> List<Point> {
  drawn.flat_map(corner => {
    [corner] + List.filled_by(12, at => corner + polar(3.0, F64(at) * 33.0)) + [corner]
  })
}

test "a lasso surrounds what the model does, and closes only the thinnest cracks" (seed: u64) {
  set_time_limit(120s)
  var dice = random.new(seed)
  drawn = List.filled_by(3 + dice.below(10), _ => anywhere(edit dice))
  (lasso, model, ink) = (Lasso([drawn]), loops_of(drawn), in_steps(drawn))
  generous = loops_of(blotted(drawn))
  for _ in 0..500 {
    spot = anywhere(edit dice)
    if model.any(ring => ring.contains(spot)) {
      expect lasso.surrounds(spot)
    } else if not generous.any(ring => ring.contains(spot)) {
      expect not lasso.surrounds(spot) or ink.any(mark => mark.distance_to(spot) < 2.0)
    }
  }
}

test "a line along the dots surrounds none of them, even if it's retraced" {
  to = each(Point(80.0, 0.0), Point(0.0, 80.0), Point(80.0, 80.0))
  lasso = Lasso([[-to, to, -to]])
  for step in -40..=40 { expect not lasso.surrounds(to / 40.0 * F64(step)) }
}

// Visiting each dot of so much paper would take minutes.
test "a lasso takes time for its line, and not for the paper inside or outside it" {
  set_time_limit(30s)
  var dice = random.new(each(1, 2, 3))
  drawn = List.filled_by(3, at => polar(50000.0, F64(at) * 120.0 + dice.float() * 90.0))
  (lasso, triangle) = (Lasso([drawn + [drawn[0]]]), Shape { rings: [drawn] })
  for _ in 0..100 {
    spot = anywhere(edit dice) * 300.0
    expect lasso.surrounds(spot) == triangle.contains(spot)
  }
}
