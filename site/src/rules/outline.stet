// Finds the outline of a region, given only a way to ask whether a point is in it. It asks at each
// dot of a fine grid, so a stroke may cross itself or wander off the flower and do no harm.
import ./dots { Dot, Marks, dot_spacing, sides }
import ./islands { is_in_reach, is_island, is_largest_island, largest_island, survey }
import ./point { Point }
import ./shape { Shape }
import ./stencil { Stencil }

// Anything smaller than this is taken for a slip of the hand.
pub const least_area = 200.0
const fewest_dots = (least_area / (dot_spacing * dot_spacing)).ceil().to_int_clamped()

// The largest connected part of the region that's within `reach` of the origin each way. It's none
// if that has less than `least_area`.
pub fn largest_part(reach: F64, is_inside: fn(Point) -> Bool) -> Shape? {
  // Each dot stands for an area of 4. The outline has a corner for each edge of the island.
  claim any inside: Marks {
    (every dot: Dot {
      inside.has(dot) == (is_in_reach(dot, reach) and is_inside(dot.point()))
    }) and is_outline_of_the_largest(result, inside)
  }

  (inside, found) = survey(reach, is_inside)
  outline_of(largest_island(inside, found), inside, is_inside)
}

fn outline_of(largest: List<Dot>, inside: Marks, is_inside: fn(Point) -> Bool) -> Shape? {
  proved require is_largest_island(largest, inside)

  claim is_outline_of_the_largest(result, inside)

  if largest.size < fewest_dots { return none }
  Shape { rings: shores(largest, inside).map(shore => shore.map(edge => edge.locate(is_inside))) }
}

spec fn is_outline_of_the_largest(part: Shape?, inside: Marks) -> Bool {
  any island: List<Dot> {
    is_largest_island(island, inside) and match part {
      none => island.size < 50
      some(shape) => island.size >= 50 and any rings: List<List<Edge>> {
        are_shores_of(rings, island, inside)
          and shape.rings.size == rings.size
          and every at, ring in rings { shape.rings[at].size == ring.size }
      }
    }
  }
}

// A dot of an island, and a side on which its neighbor is outside.
data Edge { dot: Dot, side: Dot }

spec fn Edge.is_of(self, island: [Dot], inside: Marks) -> Bool {
  island.has(@dot) and @is_leaving(inside)
}

spec fn Edge.is_leaving(self, inside: Marks) -> Bool {
  inside.has(@dot) and sides.has(@side) and not inside.has(@dot.plus(@side))
}

// It begins at the corner between four dots where the other ends.
spec fn Edge.follows(self, other: Edge) -> Bool {
  opaque

  2 * @dot.x + @side.x + @side.y == 2 * other.dot.x + other.side.x - other.side.y
    and 2 * @dot.y + @side.y - @side.x == 2 * other.dot.y + other.side.y + other.side.x
}

spec fn are_shores_of(rings: [List<Edge>], island: [Dot], inside: Marks) -> Bool {
  (every ring in rings { is_along_the_shore(ring, island, inside) }) and every edge: Edge {
    if edge.is_of(island, inside) {
      any ring in rings { ring.has(edge) }
    }
  }
}

spec fn is_along_the_shore(edges: [Edge], island: [Dot], inside: Marks) -> Bool {
  every at, edge in edges {
    edge.is_of(island, inside) and (at == 0 or edge.follows(edges[at - 1]))
  }
}

// The edges of an island, in order round its outside and round each hole.
fn shores(island: [Dot], inside: Marks) -> List<List<Edge>> {
  proved require is_island(island, inside)

  claim are_shores_of(result, island, inside)

  var found = List<List<Edge>>(), seen = Set<Edge>()
  for at, dot in island {
    invariant every ring in found { is_along_the_shore(ring, island, inside) }
    invariant every old_edge in seen {
      any ring in found { ring.has(old_edge) }
    }

    invariant every other: Edge {
      if other.is_of(island[..at], inside) { seen.has(other) }
    }

    for turn, side in sides {
      invariant every ring in found { is_along_the_shore(ring, island, inside) }
      invariant every old_edge in seen {
        any ring in found { ring.has(old_edge) }
      }

      invariant every other: Edge {
        if other.is_of(island[..at], inside) { seen.has(other) }
      }

      invariant every tried in sides[..turn] {
        inside.has(dot.plus(tried)) or seen.has(Edge { dot, side: tried })
      }

      if inside.has(dot.plus(side)) { continue }
      var edge = Edge { dot, side }, shore = List<Edge>()
      spec seen_before = seen
      while not seen.has(edge) {
        invariant edge.is_of(island, inside) and is_along_the_shore(shore, island, inside)
        invariant if shore.last() is some(previous) {
          edge.follows(previous)
        } else {
          edge == Edge { dot, side }
        }

        invariant shore.is_empty() or shore[0] == Edge { dot, side }
        invariant every other: Edge {
          seen.has(other) == (seen_before.has(other) or shore.has(other))
        }

        seen.add(edge)
        shore.push(edge)
        edge = edge.next_round(inside)
      }

      if not shore.is_empty() { found.push(shore) }
    }
  }

  found
}

fn Edge.next_round(self, inside: Marks) -> Edge {
  proved require @is_leaving(inside)

  // It's another edge of the same island.
  claim result.is_leaving(inside)
  claim every island: List<Dot> {
    if is_island(island, inside) and island.has(@dot) { island.has(result.dot) }
  }

  claim result.follows(self)

  forward = Dot { x: -@side.y, y: @side.x }
  ahead = @dot.plus(forward)
  if not inside.has(ahead) { return Edge { dot: @dot, side: forward } }
  beyond = ahead.plus(@side)
  if not inside.has(beyond) { return Edge { dot: ahead, side: @side } }
  Edge { dot: beyond, side: Dot { x: -forward.x, y: -forward.y } }
}

// Closes in on where the region ends between the two dots, so that the outline has no stairs.
fn Edge.locate(self, is_inside: fn(Point) -> Bool) -> Point {
  tested claim if sides.has(@side) { @holds(result) }

  var inner = @dot.point(), outer = @dot.plus(@side).point()
  for _ in 0..4 {
    middle = (inner + outer) / 2.0
    if is_inside(middle) { inner = middle } else { outer = middle }
  }

  (inner + outer) / 2.0
}

// The spot is between the edge's two dots.
spec fn Edge.holds(self, spot: Point) -> Bool {
  (inner, outer) = (@dot.point(), @dot.plus(@side).point())
  min(inner.x, outer.x) <= spot.x <= max(inner.x, outer.x)
    and min(inner.y, outer.y) <= spot.y <= max(inner.y, outer.y)
}

// A sharp tip slips between the dots, and comes out blunt. This draws the outline out to those of
// `corners` that are tips of the region.
pub fn sharpened(blunt: Shape, corners: [Point], is_inside: fn(Point) -> Bool) -> Shape {
  within = Stencil(blunt)
  var sharp = copy blunt
  for corner in corners {
    if within.contains(corner) { continue }
    for edit ring in sharp.rings { reach_for(corner, edit ring, is_inside) }
  }

  sharp
}

fn reach_for(tip: Point, edit ring: List<Point>, is_inside: fn(Point) -> Bool) {
  var nearest = 0, least_way = F64.max_value()
  for index, corner in ring {
    way = corner.distance_to(tip) + tip.distance_to(ring[(index + 1) % ring.size])
    if way < least_way { (nearest, least_way) = (index, way) }
  }

  // The nearest edge may run along one side of the tip, so its neighbors help to find the middle.
  stump = List.filled_by(4, at => ring[(nearest + at - 1).floor_mod(ring.size)])
  is_just_beyond = 0.5 < least_way - stump[1].distance_to(stump[2]) < dot_spacing * 6.0
  if not is_just_beyond { return }
  base = (stump[0] + stump[1] + stump[2] + stump[3]) / 4.0
  spine = [0.2, 0.45, 0.7, 0.95].map(along => base + (tip - base) * along)
  if not spine.all(is_inside) { return }

  // It goes as far as it can without taking in a dot that's outside.
  furthest = spine.last_where(spot => {
    dots_in(Shape { rings: [[stump[1], spot, stump[2]]] }).all(is_inside)
  })

  if furthest is some(spot) { ring.insert(nearest + 1, spot) }
}

fn dots_in(patch: Shape) -> List<Point> {
  bounds = patch.bounds()
  var spots = List<Point>()
  for y in nearest_dot(bounds.top)..=nearest_dot(bounds.bottom) {
    for x in nearest_dot(bounds.left)..=nearest_dot(bounds.right) {
      spots.push(Dot { x, y }.point())
    }
  }

  spots.filter(spot => patch.contains(spot))
}

fn nearest_dot(position: F64) -> Int { (position / dot_spacing).round().to_int_clamped() }
