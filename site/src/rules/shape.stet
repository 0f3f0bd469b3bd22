// A flat shape of any form, which may have holes.
import ./point { Point }

// Each ring is a closed outline. A point is inside the shape if an odd number of rings surround it.
pub data Shape { rings: List<List<Point>> }
pub data Bounds { left: F64, top: F64, right: F64, bottom: F64 }

// Where a level line at `y` crosses one edge.
pub fn crossing(from: Point, to: Point, y: F64) -> F64? {
  if (from.y <= y) == (to.y <= y) { return none }
  from.x + (to.x - from.x) * (y - from.y) / (to.y - from.y)
}

// Where a level line at `y` crosses the outline, from left to right.
pub fn Shape.crossings(self, y: F64) -> List<F64> {
  var found = List<F64>()
  for ring in @rings {
    for index, from in ring {
      to = ring[(index + 1) % ring.size]
      if crossing(from, to, y) is some(x) { found.push(x) }
    }
  }

  found.sorted()
}

pub fn Shape.contains(self, point: Point) -> Bool {
  @crossings(point.y).count(x => x < point.x) % 2 == 1
}

pub fn Shape.bounds(self) -> Bounds {
  first = @rings.first_where(ring => not ring.is_empty())?.first() else Point {}
  var left = first.x, top = first.y, right = first.x, bottom = first.y
  for ring in @rings {
    for corner in ring {
      (left, right) = (min(left, corner.x), max(right, corner.x))
      (top, bottom) = (min(top, corner.y), max(bottom, corner.y))
    }
  }

  Bounds { left, top, right, bottom }
}

pub fn Bounds.middle(self) -> Point { Point(@left + @right, @top + @bottom) / 2.0 }

pub fn Shape.moved(self, by: Point) -> Shape {
  Shape { rings: @rings.map(ring => ring.map(corner => corner + by)) }
}

pub fn Shape.turned(self, degrees: F64) -> Shape {
  Shape { rings: @rings.map(ring => ring.map(corner => corner.turned(degrees))) }
}
