// Finds the outline of a region, given only a way to ask whether a point is in it. It asks at each
// dot of a fine grid, so a stroke may cross itself or wander off the flower and do no harm.
import ./point { Point }
import ./shape { Shape }

const dot_spacing = 2.0

data Dot { x: Int, y: Int }

const sides = [Dot { x: 1, y: 0 }, Dot { x: 0, y: 1 }, Dot { x: -1, y: 0 }, Dot { x: 0, y: -1 }]

fn Dot.plus(self, side: Dot) -> Dot { Dot { x: @x + side.x, y: @y + side.y } }
fn Dot.point(self) -> Point { Point(F64(@x), F64(@y)) * dot_spacing }

// The largest connected part of the region that's within `reach` of the origin each way. It's none
// if that has less than `least_area`.
pub fn largest_part(reach: F64, least_area: F64, is_inside: fn(Point) -> Bool) -> Shape? {
  last = (reach / dot_spacing).ceil().to_int_clamped()
  var inside = Set<Dot>()
  for y in -last..=last {
    for x in -last..=last {
      if is_inside(Dot { x, y }.point()) { inside.add(Dot { x, y }) }
    }
  }

  island = largest_island(inside)
  if F64(island.size) * dot_spacing * dot_spacing < least_area { return none }
  Shape { rings: shores(island).map(shore => shore.map(edge => edge.locate(is_inside))) }
}

fn largest_island(dots: Set<Dot>) -> Set<Dot> {
  var unvisited = copy dots, largest = Set<Dot>()
  for start in dots {
    var island = Set<Dot>(), waiting: List<Dot> = [start]
    while waiting.pop() is some(dot) {
      if not unvisited.has(dot) { continue }
      unvisited.swap_remove(dot)
      island.add(dot)
      for side in sides { waiting.push(dot.plus(side)) }
    }

    if island.size > largest.size { largest = island }
  }

  largest
}

// A dot of an island, and a side on which its neighbor is outside.
data Edge { dot: Dot, side: Dot }

// The edges of an island, in order round its outside and round each hole.
fn shores(island: Set<Dot>) -> List<List<Edge>> {
  var found = List<List<Edge>>(), seen = Set<Edge>()
  for dot in island {
    for side in sides {
      if island.has(dot.plus(side)) { continue }
      var edge = Edge { dot, side }, shore = List<Edge>()
      while not seen.has(edge) {
        seen.add(edge)
        shore.push(edge)
        edge = edge.next_round(island)
      }

      if not shore.is_empty() { found.push(shore) }
    }
  }

  found
}

fn Edge.next_round(self, island: Set<Dot>) -> Edge {
  forward = Dot { x: -@side.y, y: @side.x }
  ahead = @dot.plus(forward)
  if not island.has(ahead) { return Edge { dot: @dot, side: forward } }
  if not island.has(ahead.plus(@side)) { return Edge { dot: ahead, side: @side } }
  Edge { dot: ahead.plus(@side), side: Dot { x: -forward.x, y: -forward.y } }
}

// Closes in on where the region ends between the two dots, so that the outline has no stairs.
fn Edge.locate(self, is_inside: fn(Point) -> Bool) -> Point {
  var inner = @dot.point(), outer = @dot.plus(@side).point()
  for _ in 0..4 {
    middle = (inner + outer) / 2.0
    if is_inside(middle) { inner = middle } else { outer = middle }
  }

  (inner + outer) / 2.0
}
