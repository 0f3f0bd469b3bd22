// What some lines surround: all that can't be reached from far away without crossing one. So it
// doesn't matter how often they go round, or which way. A crack that's thinner than the pen may
// count as closed.
import ./dots { Dot, Marks, dot_spacing, sides }
import ./line { in_steps }
import ./point { Point }
import ./shape { Shape }

// The outside is explored from post to post. Each stands a little off its dot, so that a line
// through round numbers passes to one side of it.
const post_offset = Point(0.618034, 0.414214)

fn post_at(dot: Dot) -> Point { dot.point() + post_offset }

// Four posts make a square, which is named by the top left one.
const corners = [Dot { x: 0, y: 0 }, Dot { x: 1, y: 0 }, Dot { x: 0, y: 1 }, Dot { x: 1, y: 1 }]

fn square_at(x: F64, y: F64) -> Dot {
  Dot {
    x: ((x - post_offset.x) / dot_spacing).floor().to_int_clamped(),
    y: ((y - post_offset.y) / dot_spacing).floor().to_int_clamped(),
  }
}

data Segment { from: Point, to: Point }

// Its sign says which side of the segment a spot is on.
fn Segment.side_of(self, spot: Point) -> F64 {
  (@to.x - @from.x) * (spot.y - @from.y) - (@to.y - @from.y) * (spot.x - @from.x)
}

// A path is blocked even by a segment's very end, or it could slip between that and the next.
fn Segment.blocks(self, path: Segment) -> Bool {
  @side_of(path.from) * @side_of(path.to) < 0.0 and path.side_of(@from) * path.side_of(@to) <= 0.0
}

// `fences` has the parts of the lines that are in each square, by the square's number.
pub type Lasso { outside: Marks, fences: Map<Int, List<Segment>> = Map() }

pub fn Lasso.new(lines: List<List<Point>>) -> Lasso {
  claim result.is_explored_from(result.outside.first)

  bounds = Shape { rings: lines }.bounds()
  first = square_at(bounds.left - dot_spacing, bounds.top - dot_spacing)
  last = square_at(bounds.right + dot_spacing, bounds.bottom + dot_spacing)
  var lasso = Lasso { outside: Marks(first, last) }
  for spots in lines.map(drawn => in_steps(drawn)) {
    for at in 1..spots.size { lasso.add_fence(spots[at - 1], spots[at]) }
  }

  lasso.explore_from(first)
  lasso
}

fn Lasso.add_fence(edit self, from: Point, to: Point) {
  first = square_at(min(from.x, to.x), min(from.y, to.y))
  last = square_at(max(from.x, to.x), max(from.y, to.y))
  for y in first.y..=last.y {
    for x in first.x..=last.x {
      @fences.get_or_insert(@outside.number_of(Dot { x, y }), []).push(Segment { from, to })
    }
  }
}

// The outside is just those posts that can be reached from `start` without crossing a fence.
spec fn Lasso.is_explored_from(self, start: Dot) -> Bool {
  (every dot: Dot {
    if @outside.has(dot) { @has_all_beside(dot) }
  }) and any tour: Tour { @was_reached_in(tour.order, start) }
}

spec data Tour { order: [Dot] }

spec fn Lasso.has_all_beside(self, dot: Dot) -> Bool {
  every next: Dot {
    if @is_open(dot, next) { @outside.has(next) }
  }
}

spec fn Lasso.was_reached_in(self, order: [Dot], start: Dot) -> Bool {
  order.first() == start
    and (every dot: Dot { @outside.has(dot) == order.has(dot) })
    and every at in 1..order.size {
      any earlier in 0..at { @is_open(order[earlier], order[at]) }
    }
}

spec fn Lasso.is_open(self, dot: Dot, next: Dot) -> Bool {
  next.is_beside(dot) and @outside.has_room_for(next) and not @is_fenced_off(dot, next)
}

fn Lasso.explore_from(edit self, start: Dot) {
  proved require every dot: Dot { not @outside.has(dot) }

  claim @is_explored_from(start)

  var waiting: List<Dot> = [start]
  spec var order: [Dot] = [start]
  @outside.add(start)
  while waiting.pop() is some(dot) {
    invariant @was_reached_in(order, start) and every other in waiting { order.has(other) }
    invariant every other in order { waiting.has(other) or @has_all_beside(other) }

    for turn, side in sides {
      invariant @was_reached_in(order, start) and every other in waiting { order.has(other) }
      invariant order.has(dot)
      invariant every other in order {
        other == dot or waiting.has(other) or @has_all_beside(other)
      }

      invariant every tried in 0..turn {
        if @is_open(dot, dot.plus(sides[tried])) { @outside.has(dot.plus(sides[tried])) }
      }

      next = dot.plus(side)
      if @outside.has(next) or not @outside.has_room_for(next) { continue }
      if @is_fenced_off(dot, next) { continue }
      @outside.add(next)
      waiting.push(next)
      spec order += [next]
    }
  }

  prove every dot: Dot {
    if @outside.has(dot) { @has_all_beside(dot) }
  }

  spec tour = Tour { order }
  prove @was_reached_in(tour.order, start)
}

fn Lasso.is_fenced_off(self, dot: Dot, next: Dot) -> Bool {
  square = Dot { x: min(dot.x, next.x), y: min(dot.y, next.y) }
  @is_blocked(square, post_at(dot), post_at(next))
}

// Both points have to be in the square, or on its edge.
fn Lasso.is_blocked(self, square: Dot, from: Point, to: Point) -> Bool {
  fences = @fences.get(@outside.number_of(square)) else return false
  fences.any(fence => fence.blocks(Segment { from, to }))
}

pub fn Lasso.surrounds(self, spot: Point) -> Bool {
  square = square_at(spot.x, spot.y)
  if not @outside.has_room_for(square) { return false }
  for corner in corners {
    dot = square.plus(corner)
    if @outside.has(dot) and not @is_blocked(square, spot, post_at(dot)) { return false }
  }

  true
}
