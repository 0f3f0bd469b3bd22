// What some lines surround: all that can't be reached from far away without crossing one. So it
// doesn't matter how often they go round, or which way. A crack that's thinner than the pen may
// count as closed.
import ./dots { Dot, dot_spacing }
import ./line { in_steps }
import ./point { Point }
import ./shape { Shape }

// The outside is explored from post to post. Each stands a little off its dot, so that a line
// through round numbers passes to one side of it.
const post_offset = Point(0.618034, 0.414214)

fn post_at(dot: Dot) -> Point { dot.point() + post_offset }

// Four posts make a square, which is named by the top left one.
const corners = [Dot { x: 0, y: 0 }, Dot { x: 1, y: 0 }, Dot { x: 0, y: 1 }, Dot { x: 1, y: 1 }]

fn square_at(x: F64, y: F64) -> Dot {
  Dot {
    x: ((x - post_offset.x) / dot_spacing).floor().to_int_clamped(),
    y: ((y - post_offset.y) / dot_spacing).floor().to_int_clamped(),
  }
}

data Segment { from: Point, to: Point }

// Its sign says which side of the segment a spot is on.
fn Segment.side_of(self, spot: Point) -> F64 {
  (@to.x - @from.x) * (spot.y - @from.y) - (@to.y - @from.y) * (spot.x - @from.x)
}

// A path is blocked even by a segment's very end, or it could slip between that and the next.
fn Segment.blocks(self, path: Segment) -> Bool {
  @side_of(path.from) * @side_of(path.to) < 0.0 and path.side_of(@from) * path.side_of(@to) <= 0.0
}

// The posts go from `first` at the top left to `last`. `squares` has the parts of the lines that
// are in each square, by its y and then its x.
type Fences { first: Dot, last: Dot, squares: Map<Int, Map<Int, List<Segment>>> = Map() }

fn Fences.new(lines: List<List<Point>>) -> Fences {
  bounds = Shape { rings: lines }.bounds()
  var fences = Fences {
    first: square_at(bounds.left - dot_spacing, bounds.top - dot_spacing),
    last: square_at(bounds.right + dot_spacing, bounds.bottom + dot_spacing),
  }

  for spots in lines.map(drawn => in_steps(drawn)) {
    for at in 1..spots.size { fences.add(spots[at - 1], spots[at]) }
  }

  fences
}

fn Fences.add(edit self, from: Point, to: Point) {
  first = square_at(min(from.x, to.x), min(from.y, to.y))
  last = square_at(max(from.x, to.x), max(from.y, to.y))
  for y in first.y..=last.y {
    edit row = @squares.get_or_insert(y, Map())
    for x in first.x..=last.x { row.get_or_insert(x, []).push(Segment { from, to }) }
  }
}

fn Fences.has_post(self, dot: Dot) -> Bool {
  @first.x <= dot.x <= @last.x and @first.y <= dot.y <= @last.y
}

fn Fences.are_between(self, dot: Dot, next: Dot) -> Bool {
  square = Dot { x: min(dot.x, next.x), y: min(dot.y, next.y) }
  @block(square, post_at(square), post_at(Dot { x: max(dot.x, next.x), y: max(dot.y, next.y) }))
}

// Both points have to be in the square, or on its edge.
fn Fences.block(self, square: Dot, from: Point, to: Point) -> Bool {
  row = @squares.get(square.y) else return false
  segments = row.get(square.x) else return false
  segments.any(segment => segment.blocks(Segment { from, to }))
}

spec fn Fences.is_open(self, dot: Dot, next: Dot) -> Bool {
  next.is_beside(dot) and @has_post(next) and not @are_between(dot, next)
}

// The posts of one row from one fence to the next. The outside is explored a run at a time, so bare
// paper costs nothing however wide it is.
data Run { y: Int, from: Int, to: Int }

fn Run.has(self, dot: Dot) -> Bool { dot.y == @y and @from <= dot.x <= @to }

// There's no fence along it, and no way on from either end.
spec fn Fences.has_run(self, run: Run) -> Bool {
  (y, from, to) = (run.y, run.from, run.to)
  from <= to
    and @has_post(Dot { x: from, y })
    and @has_post(Dot { x: to, y })
    and (every x in from..to { not @is_fenced_on_the_right(Dot { x, y }) })
    and (from == @first.x or @is_fenced_on_the_right(Dot { x: from - 1, y }))
    and (to == @last.x or @is_fenced_on_the_right(Dot { x: to, y }))
}

spec fn Fences.is_fenced_on_the_right(self, dot: Dot) -> Bool {
  @are_between(dot, Dot { x: dot.x + 1, y: dot.y })
}

fn Fences.run_through(self, dot: Dot) -> Run {
  require @has_post(dot)

  claim @has_run(result) and result.has(dot)

  y = dot.y
  var from = @first.x, to = @last.x
  if @squares.get(y) is some(row) {
    for x, _ in row {
      invariant @first.x <= from <= dot.x <= to <= @last.x
      invariant from == @first.x or @is_fenced_on_the_right(Dot { x: from - 1, y })
      invariant to == @last.x or @is_fenced_on_the_right(Dot { x: to, y })
      invariant every done in from..to {
        _rest.has(done) or not @is_fenced_on_the_right(Dot { x: done, y })
      }

      if not (from <= x < to and @are_between(Dot { x, y }, Dot { x: x + 1, y })) { continue }
      if x < dot.x { from = x + 1 } else { to = x }
    }
  }

  Run { y, from, to }
}

// Some runs, by their y.
type Runs { in_row: Map<Int, List<Run>> = Map() }

fn Runs.at(self, dot: Dot) -> Run? { (try @in_row.get(dot.y)).first_where(run => run.has(dot)) }
fn Runs.has(self, dot: Dot) -> Bool { @at(dot) is not none }

fn Runs.add(edit self, run: Run) {
  claim every dot: Dot { @has(dot) == (run.has(dot) or (old self).has(dot)) }

  @in_row.get_or_insert(run.y, []).push(run)
}

pub type Lasso { fences: Fences, outside: Runs }

pub fn Lasso.new(lines: List<List<Point>>) -> Lasso {
  claim result.fences.is_explored(result.outside)

  fences = Fences(lines)
  Lasso { outside: fences.explore(), fences }
}

// The outside is just those posts that can be reached from the first without crossing a fence.
spec fn Fences.is_explored(self, outside: Runs) -> Bool {
  (every dot: Dot {
    every next: Dot {
      if outside.has(dot) and @is_open(dot, next) { outside.has(next) }
    }
  }) and any tour: Tour { @was_reached_in(tour.order, outside) }
}

spec data Tour { order: [Run] }

spec fn Fences.was_reached_in(self, order: [Run], outside: Runs) -> Bool {
  order.size > 0
    and order[0].has(@first)
    and (every run in order { @has_run(run) })
    and (every dot: Dot {
      outside.has(dot) == any run in order { run.has(dot) }
    })
    and every at in 1..order.size {
      any earlier in 0..at { @has_gate(order[earlier], order[at]) }
    }
}

spec fn Fences.has_gate(self, run: Run, next: Run) -> Bool {
  any x in run.from..=run.to {
    next.has(Dot { x, y: next.y }) and @is_open(Dot { x, y: run.y }, Dot { x, y: next.y })
  }
}

// Every post of row y that's open to the run, before this x, is outside.
spec fn Fences.has_spread(self, run: Run, y: Int, end: Int, outside: Runs) -> Bool {
  every next: Dot {
    if next.y == y
        and run.from <= next.x <= run.to
        and next.x < end
        and @is_open(Dot { ..next, y: run.y }, next) {
      outside.has(next)
    }
  }
}

spec fn Fences.is_done(self, run: Run, outside: Runs) -> Bool {
  @has_spread(run, run.y - 1, run.to + 1, outside)
    and @has_spread(run, run.y + 1, run.to + 1, outside)
}

fn Fences.explore(self) -> Runs {
  claim @is_explored(result)

  var found: List<Run> = [@run_through(@first)], outside = Runs {}, done = 0
  outside.add(found[0])
  while done < found.size {
    invariant 0 <= done <= found.size and @was_reached_in(found, outside)
    invariant every run in found[..done] { @is_done(run, outside) }

    run = copy found[done]
    @spread(run, run.y - 1, edit found, edit outside)
    @spread(run, run.y + 1, edit found, edit outside)
    done += 1
  }

  outside
}

// Adds each run of the next row, y, that can be reached from this one.
fn Fences.spread(self, run: Run, y: Int, edit found: List<Run>, edit outside: Runs) {
  proved require found.has(run)
    and (y == run.y - 1 or y == run.y + 1)
    and @was_reached_in(found, outside)

  claim @was_reached_in(found, outside) and @has_spread(run, y, run.to + 1, outside)
  claim found.size >= old found.size and found[..old found.size] == old found
  claim every dot: Dot {
    if (old outside).has(dot) { outside.has(dot) }
  }

  if y < @first.y or y > @last.y { return }
  var x = run.from
  while x <= run.to {
    invariant x >= run.from and @was_reached_in(found, outside) and @has_spread(run, y, x, outside)
    invariant found.size >= old found.size and found[..old found.size] == old found
    invariant every dot: Dot {
      if (old outside).has(dot) { outside.has(dot) }
    }

    next = Dot { x, y }
    if outside.at(next) is some(known) {
      x = known.to + 1
    } else if @are_between(Dot { x, y: run.y }, next) {
      x += 1
    } else {
      reached = @run_through(next)
      outside.add(reached)
      found.push(reached)
    }
  }
}

pub fn Lasso.surrounds(self, spot: Point) -> Bool {
  square = square_at(spot.x, spot.y)
  if not @fences.has_post(square) { return false }
  for corner in corners {
    dot = square.plus(corner)
    if @outside.has(dot) and not @fences.block(square, spot, post_at(dot)) { return false }
  }

  true
}
