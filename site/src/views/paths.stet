// Points and shapes, written as SVG wants them.
import ../rules/point { Point }
import ../rules/shape { Shape }

pub fn pair(spot: Point) -> Text { "{spot.x.round_to(1)} {spot.y.round_to(1)}" }

pub fn line(spots: [Point]) -> Text {
  if spots.is_empty() { "" } else { "M" + spots.map(pair).join("L") }
}

pub fn outline(shape: Shape) -> Text { shape.rings.map(ring => line(ring) + "Z").join("") }
