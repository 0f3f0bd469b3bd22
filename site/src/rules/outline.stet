// Finds the outline of a region, given only a way to ask whether a point is in it. It asks at each
// dot of a fine grid, so a stroke may cross itself or wander off the flower and do no harm.
import ./dots { Dot, Marks, dot_spacing, sides }
import ./point { Point }
import ./shape { Shape }
import ./stencil { Stencil }

// Anything smaller than this is taken for a slip of the hand.
pub const least_area = 200.0

// The largest connected part of the region that's within `reach` of the origin each way. It's none
// if that has less than `least_area`.
pub fn largest_part(reach: F64, is_inside: fn(Point) -> Bool) -> Shape? {
  (inside, found) = survey(reach, is_inside)
  largest = largest_island(inside, found)
  if F64(largest.size) * dot_spacing * dot_spacing < least_area { return none }
  Shape { rings: shores(largest, inside).map(shore => shore.map(edge => edge.locate(is_inside))) }
}

// The dots that are inside, both marked and listed.
fn survey(reach: F64, is_inside: fn(Point) -> Bool) -> (Marks, List<Dot>) {
  claim every dot: Dot {
    result.0.has(dot) == (is_in_reach(dot, reach) and is_inside(dot.point()))
  }

  claim every dot: Dot { result.0.has(dot) == result.1.has(dot) }

  last = (reach / dot_spacing).ceil().to_int_clamped()
  var inside = Marks(Dot { x: -last, y: -last }, Dot { x: last, y: last }), found = List<Dot>()
  for y in -last..last + 1 {
    invariant every dot: Dot { inside.has(dot) == found.has(dot) }
    invariant every dot: Dot {
      inside.has(dot) == (is_in_reach(dot, reach) and dot.y < y and is_inside(dot.point()))
    }

    for x in -last..last + 1 {
      invariant every dot: Dot { inside.has(dot) == found.has(dot) }
      invariant every dot: Dot {
        inside.has(dot)
          == (is_in_reach(dot, reach)
            and (dot.y < y or (dot.y == y and dot.x < x))
            and is_inside(dot.point()))
      }

      dot = Dot { x, y }
      if not is_inside(dot.point()) { continue }
      inside.add(dot)
      found.push(dot)
    }
  }

  (inside, found)
}

spec fn is_in_reach(dot: Dot, reach: F64) -> Bool {
  last = (reach / dot_spacing).ceil().to_int_clamped()
  -last <= dot.x <= last and -last <= dot.y <= last
}

spec fn is_largest_island(dots: [Dot], inside: Marks) -> Bool {
  is_island(dots, inside) and every dot: Dot {
    if inside.has(dot) { is_on_island_of(dots.size, dot, inside) }
  }
}

spec fn is_on_island_of(at_most: Int, dot: Dot, inside: Marks) -> Bool {
  any island: List<Dot> {
    is_island(island, inside) and island.has(dot) and island.size <= at_most
  }
}

fn largest_island(inside: Marks, found: [Dot]) -> List<Dot> {
  proved require every dot: Dot { inside.has(dot) == found.has(dot) }

  claim is_largest_island(result, inside)

  var visited = inside.cleared(), largest = List<Dot>()
  for at, start in found {
    invariant is_island(largest, inside) and has_whole_islands(visited, inside)
    invariant every done in found[..at] { visited.has(done) }
    invariant every dot: Dot {
      if visited.has(dot) { is_on_island_of(largest.size, dot, inside) }
    }

    if visited.has(start) { continue }
    island = explore(start, inside, edit visited)
    if island.size > largest.size { largest = island }
  }

  largest
}

// The dots are all inside and joined to one another, and no other dot that's inside is beside them.
spec fn is_island(dots: [Dot], inside: Marks) -> Bool {
  is_joined_up(dots) and every dot in dots {
    inside.has(dot) and every next: Dot {
      if next.is_beside(dot) and inside.has(next) { dots.has(next) }
    }
  }
}

// Each is there once, and is beside an earlier one unless it's the first.
spec fn is_joined_up(dots: [Dot]) -> Bool {
  every at in 1..dots.size {
    (every earlier in 0..at { dots[earlier] != dots[at] })
      and any earlier in 0..at { dots[at].is_beside(dots[earlier]) }
  }
}

spec fn has_whole_islands(visited: Marks, inside: Marks) -> Bool {
  every dot: Dot {
    every next: Dot {
      if visited.has(dot) and next.is_beside(dot) and inside.has(next) { visited.has(next) }
    }
  }
}

// Visits the island that `start` is on, and returns its dots.
fn explore(start: Dot, inside: Marks, edit visited: Marks) -> List<Dot> {
  proved require inside.has(start) and not visited.has(start) and has_whole_islands(visited, inside)

  claim result.has(start) and is_island(result, inside)
  claim every dot: Dot {
    visited.has(dot) == ((old visited).has(dot) or result.has(dot))
  }

  var island = List<Dot>(), waiting: List<Dot> = [start]
  visited.add(start)
  while waiting.pop() is some(dot) {
    invariant if island.is_empty() { waiting == [start] } else { island[0] == start }
    invariant is_exploring(island, waiting, inside, old visited, visited)
    invariant every done in island { is_explored(done, inside, visited) }

    island.push(dot)
    for turn, side in sides {
      invariant is_exploring(island, waiting, inside, old visited, visited)
      invariant every done in island[..island.size - 1] { is_explored(done, inside, visited) }
      invariant every tried in 0..turn {
        if inside.has(dot.plus(sides[tried])) { visited.has(dot.plus(sides[tried])) }
      }

      next = dot.plus(side)
      if visited.has(next) or not inside.has(next) { continue }
      visited.add(next)
      waiting.push(next)
    }
  }

  island
}

spec fn is_explored(dot: Dot, inside: Marks, visited: Marks) -> Bool {
  every next: Dot {
    if next.is_beside(dot) and inside.has(next) { visited.has(next) }
  }
}

// Each dot that has been visited since `before` is either on the island or waiting beside it.
spec fn is_exploring(
  island: [Dot],
  waiting: [Dot],
  inside: Marks,
  before: Marks,
  visited: Marks,
) -> Bool {
  is_joined_up(island)
    and (every dot in island { inside.has(dot) and visited.has(dot) and not before.has(dot) })
    and (every at, dot in waiting {
      inside.has(dot)
        and visited.has(dot)
        and not before.has(dot)
        and not island.has(dot)
        and (every earlier in 0..at { waiting[earlier] != dot })
        and (island.is_empty() or any other in island { dot.is_beside(other) })
    })
    and every dot: Dot {
      visited.has(dot) == (before.has(dot) or island.has(dot) or waiting.has(dot))
    }
}

// A dot of an island, and a side on which its neighbor is outside.
data Edge { dot: Dot, side: Dot }

// The edges of an island, in order round its outside and round each hole.
fn shores(island: [Dot], inside: Marks) -> List<List<Edge>> {
  var found = List<List<Edge>>(), seen = Set<Edge>()
  for dot in island {
    for side in sides {
      if inside.has(dot.plus(side)) { continue }
      var edge = Edge { dot, side }, shore = List<Edge>()
      while not seen.has(edge) {
        seen.add(edge)
        shore.push(edge)
        edge = edge.next_round(inside)
      }

      if not shore.is_empty() { found.push(shore) }
    }
  }

  found
}

fn Edge.next_round(self, inside: Marks) -> Edge {
  forward = Dot { x: -@side.y, y: @side.x }
  ahead = @dot.plus(forward)
  if not inside.has(ahead) { return Edge { dot: @dot, side: forward } }
  if not inside.has(ahead.plus(@side)) { return Edge { dot: ahead, side: @side } }
  Edge { dot: ahead.plus(@side), side: Dot { x: -forward.x, y: -forward.y } }
}

// Closes in on where the region ends between the two dots, so that the outline has no stairs.
fn Edge.locate(self, is_inside: fn(Point) -> Bool) -> Point {
  var inner = @dot.point(), outer = @dot.plus(@side).point()
  for _ in 0..4 {
    middle = (inner + outer) / 2.0
    if is_inside(middle) { inner = middle } else { outer = middle }
  }

  (inner + outer) / 2.0
}

// A sharp tip slips between the dots, and comes out blunt. This draws the outline out to those of
// `corners` that are tips of the region.
pub fn sharpened(blunt: Shape, corners: [Point], is_inside: fn(Point) -> Bool) -> Shape {
  within = Stencil(blunt)
  var sharp = copy blunt
  for corner in corners {
    if within.contains(corner) { continue }
    for edit ring in sharp.rings { reach_for(corner, edit ring, is_inside) }
  }

  sharp
}

fn reach_for(tip: Point, edit ring: List<Point>, is_inside: fn(Point) -> Bool) {
  var nearest = 0, least_way = F64.max_value()
  for index, corner in ring {
    way = corner.distance_to(tip) + tip.distance_to(ring[(index + 1) % ring.size])
    if way < least_way { (nearest, least_way) = (index, way) }
  }

  // The nearest edge may run along one side of the tip, so its neighbors help to find the middle.
  stump = List.filled_by(4, at => ring[(nearest + at - 1).floor_mod(ring.size)])
  is_just_beyond = 0.5 < least_way - stump[1].distance_to(stump[2]) < dot_spacing * 6.0
  if not is_just_beyond { return }
  base = (stump[0] + stump[1] + stump[2] + stump[3]) / 4.0
  spine = [0.2, 0.45, 0.7, 0.95].map(along => base + (tip - base) * along)
  if not spine.all(is_inside) { return }

  // It goes as far as it can without taking in a dot that's outside.
  furthest = spine.last_where(spot => {
    dots_in(Shape { rings: [[stump[1], spot, stump[2]]] }).all(is_inside)
  })

  if furthest is some(spot) { ring.insert(nearest + 1, spot) }
}

fn dots_in(patch: Shape) -> List<Point> {
  bounds = patch.bounds()
  var spots = List<Point>()
  for y in nearest_dot(bounds.top)..=nearest_dot(bounds.bottom) {
    for x in nearest_dot(bounds.left)..=nearest_dot(bounds.right) {
      spots.push(Dot { x, y }.point())
    }
  }

  spots.filter(spot => patch.contains(spot))
}

fn nearest_dot(position: F64) -> Int { (position / dot_spacing).round().to_int_clamped() }
