// A shape that's quick to ask about many points, because its edges are filed by their height.
import ./point { Point }
import ./shape { Shape, crossing }

const band_height = 4.0

pub type Stencil { edges_in_band: Map<Int, List<(Point, Point)>> }

fn band_at(y: F64) -> Int { (y / band_height).floor().to_int_clamped() }

pub fn Stencil.new(shape: Shape) -> Stencil {
  var edges_in_band = Map<Int, List<(Point, Point)>>()
  for ring in shape.rings {
    for index, from in ring {
      to = ring[(index + 1) % ring.size]
      for band in band_at(min(from.y, to.y))..=band_at(max(from.y, to.y)) {
        edges_in_band.get_or_insert(band, []).push((from, to))
      }
    }
  }

  Stencil { edges_in_band }
}

// Where a level line at `y` crosses the outline, from left to right.
pub fn Stencil.crossings(self, y: F64) -> List<F64> {
  edges = @edges_in_band.get(band_at(y)) else return []
  edges.filter_map(((from, to)) => crossing(from, to, y)).sorted()
}

pub fn Stencil.contains(self, spot: Point) -> Bool {
  edges = @edges_in_band.get(band_at(spot.y)) else return false
  edges.count(((from, to)) => crossing(from, to, spot.y) is some(x) and x < spot.x) % 2 == 1
}

// Whether the straight way between two spots goes over the outline.
pub fn Stencil.is_crossed_by(self, start: Point, end: Point) -> Bool {
  for band in band_at(min(start.y, end.y))..=band_at(max(start.y, end.y)) {
    for (from, to) in @edges_in_band.get(band) else continue {
      if are_parted_by(from, to, start, end) and are_parted_by(start, end, from, to) { return true }
    }
  }

  false
}

// A spot that's right on the line counts as being to one side, so nothing slips through a corner.
fn are_parted_by(from: Point, to: Point, one: Point, other: Point) -> Bool {
  is_left_of(from, to, one) != is_left_of(from, to, other)
}

fn is_left_of(from: Point, to: Point, spot: Point) -> Bool {
  (to.x - from.x) * (spot.y - from.y) < (to.y - from.y) * (spot.x - from.x)
}
