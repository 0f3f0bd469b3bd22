// Finds the outline of a region, given only a way to ask whether a point is in it. It asks at each
// dot of a fine grid, so a stroke may cross itself or wander off the flower and do no harm.
import ./dots { Dot, Marks, dot_spacing, sides }
import ./point { Point }
import ./shape { Shape }
import ./stencil { Stencil }

// Anything smaller than this is taken for a slip of the hand.
pub const least_area = 200.0

// The largest connected part of the region that's within `reach` of the origin each way. It's none
// if that has less than `least_area`.
pub fn largest_part(reach: F64, is_inside: fn(Point) -> Bool) -> Shape? {
  last = (reach / dot_spacing).ceil().to_int_clamped()
  blank = Marks(Dot { x: -last, y: -last }, Dot { x: last, y: last })
  var inside = copy blank, found = List<Dot>()
  for y in -last..=last {
    for x in -last..=last {
      dot = Dot { x, y }
      if not is_inside(dot.point()) { continue }
      inside.add(dot)
      found.push(dot)
    }
  }

  var visited = copy blank, largest = List<Dot>()
  for start in found {
    if visited.has(start) { continue }
    island = explore(start, inside, edit visited)
    if island.size > largest.size { largest = island }
  }

  if F64(largest.size) * dot_spacing * dot_spacing < least_area { return none }
  Shape { rings: shores(largest, inside).map(shore => shore.map(edge => edge.locate(is_inside))) }
}

// Visits the island that `start` is on, and returns its dots.
fn explore(start: Dot, inside: Marks, edit visited: Marks) -> List<Dot> {
  var island = List<Dot>(), waiting: List<Dot> = [start]
  visited.add(start)
  while waiting.pop() is some(dot) {
    island.push(dot)
    for side in sides {
      next = dot.plus(side)
      if visited.has(next) or not inside.has(next) { continue }
      visited.add(next)
      waiting.push(next)
    }
  }

  island
}

// A dot of an island, and a side on which its neighbor is outside.
data Edge { dot: Dot, side: Dot }

// The edges of an island, in order round its outside and round each hole.
fn shores(island: [Dot], inside: Marks) -> List<List<Edge>> {
  var found = List<List<Edge>>(), seen = Set<Edge>()
  for dot in island {
    for side in sides {
      if inside.has(dot.plus(side)) { continue }
      var edge = Edge { dot, side }, shore = List<Edge>()
      while not seen.has(edge) {
        seen.add(edge)
        shore.push(edge)
        edge = edge.next_round(inside)
      }

      if not shore.is_empty() { found.push(shore) }
    }
  }

  found
}

fn Edge.next_round(self, inside: Marks) -> Edge {
  forward = Dot { x: -@side.y, y: @side.x }
  ahead = @dot.plus(forward)
  if not inside.has(ahead) { return Edge { dot: @dot, side: forward } }
  if not inside.has(ahead.plus(@side)) { return Edge { dot: ahead, side: @side } }
  Edge { dot: ahead.plus(@side), side: Dot { x: -forward.x, y: -forward.y } }
}

// Closes in on where the region ends between the two dots, so that the outline has no stairs.
fn Edge.locate(self, is_inside: fn(Point) -> Bool) -> Point {
  var inner = @dot.point(), outer = @dot.plus(@side).point()
  for _ in 0..4 {
    middle = (inner + outer) / 2.0
    if is_inside(middle) { inner = middle } else { outer = middle }
  }

  (inner + outer) / 2.0
}

// A sharp tip slips between the dots, and comes out blunt. This draws the outline out to those of
// `corners` that are tips of the region.
pub fn sharpened(blunt: Shape, corners: [Point], is_inside: fn(Point) -> Bool) -> Shape {
  within = Stencil(blunt)
  var sharp = copy blunt
  for corner in corners {
    if within.contains(corner) { continue }
    for edit ring in sharp.rings { reach_for(corner, edit ring, is_inside) }
  }

  sharp
}

fn reach_for(tip: Point, edit ring: List<Point>, is_inside: fn(Point) -> Bool) {
  var nearest = 0, least_way = F64.max_value()
  for index, corner in ring {
    way = corner.distance_to(tip) + tip.distance_to(ring[(index + 1) % ring.size])
    if way < least_way { (nearest, least_way) = (index, way) }
  }

  // The nearest edge may run along one side of the tip, so its neighbors help to find the middle.
  stump = List.filled_by(4, at => ring[(nearest + at - 1).floor_mod(ring.size)])
  is_just_beyond = 0.5 < least_way - stump[1].distance_to(stump[2]) < dot_spacing * 6.0
  if not is_just_beyond { return }
  base = (stump[0] + stump[1] + stump[2] + stump[3]) / 4.0
  spine = [0.2, 0.45, 0.7, 0.95].map(along => base + (tip - base) * along)
  if not spine.all(is_inside) { return }

  // It goes as far as it can without taking in a dot that's outside.
  furthest = spine.last_where(spot => {
    dots_in(Shape { rings: [[stump[1], spot, stump[2]]] }).all(is_inside)
  })

  if furthest is some(spot) { ring.insert(nearest + 1, spot) }
}

fn dots_in(patch: Shape) -> List<Point> {
  bounds = patch.bounds()
  var spots = List<Point>()
  for y in nearest_dot(bounds.top)..=nearest_dot(bounds.bottom) {
    for x in nearest_dot(bounds.left)..=nearest_dot(bounds.right) {
      spots.push(Dot { x, y }.point())
    }
  }

  spots.filter(spot => patch.contains(spot))
}

fn nearest_dot(position: F64) -> Int { (position / dot_spacing).round().to_int_clamped() }
