// A shape that's quick to ask about many points, because its edges are filed by their height.
import ./point { Point }
import ./shape { Shape, crossing }

const band_height = 4.0

pub type Stencil { edges_in_band: Map<Int, List<(Point, Point)>> }

fn band_at(y: F64) -> Int { (y / band_height).floor().to_int_clamped() }

pub fn Stencil.new(shape: Shape) -> Stencil {
  var edges_in_band = Map<Int, List<(Point, Point)>>()
  for ring in shape.rings {
    for index, from in ring {
      to = ring[(index + 1) % ring.size]
      for band in band_at(min(from.y, to.y))..=band_at(max(from.y, to.y)) {
        edges_in_band.get_or_insert(band, []).push((from, to))
      }
    }
  }

  Stencil { edges_in_band }
}

pub fn Stencil.contains(self, spot: Point) -> Bool {
  edges = @edges_in_band.get(band_at(spot.y)) else return false
  edges.count(((from, to)) => crossing(from, to, spot.y) is some(x) and x < spot.x) % 2 == 1
}
