// Finds which dots are in a region, and the largest island that they make.
import ./dots { Dot, Marks, dot_spacing, sides }
import ./point { Point }

// The dots that are inside, both marked and listed.
pub fn survey(reach: F64, is_inside: fn(Point) -> Bool) -> (Marks, List<Dot>) {
  claim every dot: Dot {
    result.0.has(dot) == (is_in_reach(dot, reach) and is_inside(dot.point()))
  }

  claim every dot: Dot { result.0.has(dot) == result.1.has(dot) }

  last = (reach / dot_spacing).ceil().to_int_clamped()
  var inside = Marks(Dot { x: -last, y: -last }, Dot { x: last, y: last }), found = List<Dot>()
  for y in -last..last + 1 {
    invariant every dot: Dot { inside.has(dot) == found.has(dot) }
    invariant every dot: Dot {
      inside.has(dot) == (is_in_reach(dot, reach) and dot.y < y and is_inside(dot.point()))
    }

    for x in -last..last + 1 {
      invariant every dot: Dot { inside.has(dot) == found.has(dot) }
      invariant every dot: Dot {
        inside.has(dot)
          == (is_in_reach(dot, reach)
            and (dot.y < y or (dot.y == y and dot.x < x))
            and is_inside(dot.point()))
      }

      dot = Dot { x, y }
      if not is_inside(dot.point()) { continue }
      inside.add(dot)
      found.push(dot)
    }
  }

  (inside, found)
}

pub spec fn is_in_reach(dot: Dot, reach: F64) -> Bool {
  last = (reach / dot_spacing).ceil().to_int_clamped()
  -last <= dot.x <= last and -last <= dot.y <= last
}

pub spec fn is_largest_island(dots: [Dot], inside: Marks) -> Bool {
  is_island(dots, inside) and every dot: Dot {
    if inside.has(dot) { is_on_island_of(dots.size, dot, inside) }
  }
}

spec fn is_on_island_of(at_most: Int, dot: Dot, inside: Marks) -> Bool {
  any island: List<Dot> {
    is_island(island, inside) and island.has(dot) and island.size <= at_most
  }
}

pub fn largest_island(inside: Marks, found: [Dot]) -> List<Dot> {
  proved require every dot: Dot { inside.has(dot) == found.has(dot) }

  claim is_largest_island(result, inside)

  var visited = inside.cleared(), largest = List<Dot>()
  for at, start in found {
    invariant is_island(largest, inside) and has_whole_islands(visited, inside)
    invariant every done in found[..at] { visited.has(done) }
    invariant every dot: Dot {
      if visited.has(dot) { is_on_island_of(largest.size, dot, inside) }
    }

    if visited.has(start) { continue }
    island = explore(start, inside, edit visited)
    if island.size > largest.size { largest = island }
  }

  largest
}

// The dots are all inside and joined to one another, and no other dot that's inside is beside them.
pub spec fn is_island(dots: [Dot], inside: Marks) -> Bool {
  is_joined_up(dots) and every dot in dots {
    inside.has(dot) and every next: Dot {
      if next.is_beside(dot) and inside.has(next) { dots.has(next) }
    }
  }
}

// Each is there once, and is beside an earlier one unless it's the first.
spec fn is_joined_up(dots: [Dot]) -> Bool {
  every at in 1..dots.size {
    (every earlier in 0..at { dots[earlier] != dots[at] })
      and any earlier in 0..at { dots[at].is_beside(dots[earlier]) }
  }
}

spec fn has_whole_islands(visited: Marks, inside: Marks) -> Bool {
  every dot: Dot {
    every next: Dot {
      if visited.has(dot) and next.is_beside(dot) and inside.has(next) { visited.has(next) }
    }
  }
}

// Visits the island that `start` is on, and returns its dots.
fn explore(start: Dot, inside: Marks, edit visited: Marks) -> List<Dot> {
  proved require inside.has(start) and not visited.has(start) and has_whole_islands(visited, inside)

  claim result.has(start) and is_island(result, inside)
  claim every dot: Dot {
    visited.has(dot) == ((old visited).has(dot) or result.has(dot))
  }

  var island = List<Dot>(), waiting: List<Dot> = [start]
  visited.add(start)
  while waiting.pop() is some(dot) {
    invariant if island.is_empty() { waiting == [start] } else { island[0] == start }
    invariant is_exploring(island, waiting, inside, old visited, visited)
    invariant every done in island { is_explored(done, inside, visited) }

    island.push(dot)
    for turn, side in sides {
      invariant is_exploring(island, waiting, inside, old visited, visited)
      invariant every done in island[..island.size - 1] { is_explored(done, inside, visited) }
      invariant every tried in 0..turn {
        if inside.has(dot.plus(sides[tried])) { visited.has(dot.plus(sides[tried])) }
      }

      next = dot.plus(side)
      if visited.has(next) or not inside.has(next) { continue }
      visited.add(next)
      waiting.push(next)
    }
  }

  island
}

spec fn is_explored(dot: Dot, inside: Marks, visited: Marks) -> Bool {
  every next: Dot {
    if next.is_beside(dot) and inside.has(next) { visited.has(next) }
  }
}

// Each dot that has been visited since `before` is either on the island or waiting beside it.
spec fn is_exploring(
  island: [Dot],
  waiting: [Dot],
  inside: Marks,
  before: Marks,
  visited: Marks,
) -> Bool {
  is_joined_up(island)
    and (every dot in island { inside.has(dot) and visited.has(dot) and not before.has(dot) })
    and (every at, dot in waiting {
      inside.has(dot)
        and visited.has(dot)
        and not before.has(dot)
        and not island.has(dot)
        and (every earlier in 0..at { waiting[earlier] != dot })
        and (island.is_empty() or any other in island { dot.is_beside(other) })
    })
    and every dot: Dot {
      visited.has(dot) == (before.has(dot) or island.has(dot) or waiting.has(dot))
    }
}
