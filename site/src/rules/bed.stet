// The flowers grow close together, so a stroke may come near several. It cuts just one.
import ./flower { Flower }
import ./line
import ./point { Point, turn_between }

// A stroke has gone round a flower once it has turned this many degrees about the heart.
const most_of_a_turn = 270.0

// Where a flower is, measured as the stroke's points are.
pub data Plot { flower: Flower, heart: Point }

// The first flower that the stroke goes round, or else the first that it touches.
pub fn meant_by(stroke: [Point], plots: [Plot]) -> Plot? {
  spots = line.in_steps(stroke)
  circled = earliest(plots, plot => where_it_has_circled(spots, plot.heart))
  if circled is not none { return circled }
  earliest(plots, plot => spots.find_where(spot => plot.flower.contains(spot - plot.heart)))
}

fn earliest(plots: [Plot], position: fn(Plot) -> Int?) -> Plot? {
  found = plots.filter_map(plot => position(plot).map(at => (at, plot)))
  found.min_by(((at, _)) => at)?.1
}

fn where_it_has_circled(spots: [Point], heart: Point) -> Int? {
  angles = spots.map(spot => (spot - heart).degrees())
  var turned = 0.0, least = 0.0, most = 0.0
  for at in 1..angles.size {
    turned += turn_between(angles[at - 1], angles[at])
    (least, most) = (min(least, turned), max(most, turned))
    if most - least >= most_of_a_turn { return at }
  }

  none
}
