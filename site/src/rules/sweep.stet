// How the petals have moved in one tick, and where that leaves a drip. A thin petal can go right
// past a drip in a tick, so this goes by the outlines, and not just by which cells are taken.
import ./field { Cell, Field, Surface, cell_at, cell_size, rows }
import ./petal { Pose }
import ./point { Point, polar }
import ./shape { Bounds, Shape }
import ./stencil { Stencil }

// No part of a petal moves by this many cells in a tick.
const longest_push = 9

// `turn` has the cosine and the sine of the angle that it has turned through.
pub type Sweep {
  pub readonly bearer: Int,
  pub readonly is_new: Bool,
  is_still: Bool,
  from: Point,
  to: Point,
  turn: Point,
  outline: Stencil,
  bounds: Bounds,
}

// `was` is none for a piece that has only just appeared.
pub fn Sweep.new(bearer: Int, shape: Shape, was: Pose?, now: Pose) -> Sweep {
  start = was else now
  placed = shape.turned(now.tilt).moved(now.middle)
  Sweep {
    bearer,
    is_new: was is none,
    is_still: start == now,
    from: start.middle,
    to: now.middle,
    turn: polar(1.0, now.tilt - start.tilt),
    outline: Stencil(placed),
    bounds: placed.bounds(),
  }
}

// Where the middle of a cell would be if it had kept its place beside the petal.
fn Sweep.takes(self, cell: Cell) -> Point {
  arm = cell.middle() - @from
  @to + Point(arm.x * @turn.x - arm.y * @turn.y, arm.x * @turn.y + arm.y * @turn.x)
}

// Whether a drip that went from one cell to the other in this tick would go through the petal.
pub fn Sweep.parts(self, from: Cell, to: Cell) -> Bool {
  // Most drips keep their place beside it, or are nowhere near.
  if @is_still and from == to { return false }
  (start, end) = (@takes(from), to.middle())
  if start == end or max(start.x, end.x) < @bounds.left or min(start.x, end.x) > @bounds.right {
    return false
  }

  @outline.is_crossed_by(start, end)
}

pub fn Sweep.is_under(self, cell: Cell) -> Bool {
  @outline.is_crossed_by(cell.middle(), Cell { ..cell, row: rows }.middle())
}

// How many cells it has risen by at this cell, rounded up.
fn Sweep.rise_at(self, cell: Cell) -> Int {
  ((cell.middle().y - @takes(cell).y) / cell_size).ceil().to_int_clamped()
}

fn Sweep.is_at(self, petals: Field, cell: Cell) -> Bool {
  petals.at(cell) is :petal(surface) and surface.bearer == @bearer
}

// The petal that a drip was resting on, if it's still being carried.
fn holder_of(under: Surface?, sweeps: [Sweep]) -> read Sweep? {
  bearer = try under?.bearer
  for sweep in sweeps {
    if sweep.bearer == bearer and not sweep.is_new { return sweep }
  }

  none
}

// Water keeps its place on a petal that's still being carried, and otherwise its place in the air.
fn aim_of(cell: Cell, under: Surface?, sweeps: [Sweep]) -> Cell {
  claim if any sweep in sweeps { sweep.carries(under) } {
    any sweep in sweeps {
      sweep.carries(under) and result == cell_at(sweep.takes(cell))
    }
  } else {
    result == cell
  }

  if holder_of(under, sweeps) is some(holder) { cell_at(holder.takes(cell)) } else { cell }
}

spec fn Sweep.carries(self, under: Surface?) -> Bool { not @is_new and under?.bearer == @bearer }

// `to` is where the petals leave a drip, whatever other drips are there. It's none if they've
// closed on it, or if a new piece has appeared there. `was_held` says that a petal had been holding
// it up.
pub data Push { to: Cell?, was_held: Bool }

// The drip that was in `cell` is left as near to its aim as it can be, on its own side of each
// petal. Looking under it takes as long as its puddle is deep, so that's only done here, and once.
pub fn push_of(cell: Cell, before: Field, petals: Field, sweeps: [Sweep]) -> Push {
  claim is_left_at(result.to, cell, before, petals, sweeps)

  under = before.surface_under(cell)
  was_held = under is not none
  if shows_a_new_piece(cell, petals, sweeps) { return Push { to: none, was_held } }
  aim = aim_of(cell, under, sweeps)
  if can_go(cell, aim, petals, sweeps) { return Push { to: aim, was_held } }

  // It goes no higher than it's lifted, unless that leaves it no gap.
  holder = holder_of(under, sweeps)
  lift = lift_at(cell, aim, holder?.bearer, petals, sweeps)
  var to = nearest_gap(cell, aim, lift, petals, sweeps)
  if to is none and holder is some(sweep) {
    to = nearest_gap(cell, aim, sweep.most_rise(cell, lift, before), petals, sweeps)
  }

  Push { to, was_held }
}

// The most that any petal rises at this cell, of those that hold the drip up or are in its way.
fn lift_at(cell: Cell, aim: Cell, holder: Int?, petals: Field, sweeps: [Sweep]) -> Int {
  claim result == 0 or any lifter in sweeps {
    lifter.meets(cell, aim, holder, petals) and result == lifter.rise_at(cell)
  }

  var lift = 0
  for sweep in sweeps {
    if sweep.meets(cell, aim, holder, petals) { lift = max(lift, sweep.rise_at(cell)) }
  }

  lift
}

fn Sweep.meets(self, cell: Cell, aim: Cell, holder: Int?, petals: Field) -> Bool {
  @bearer == holder or @is_at(petals, aim) or @parts(cell, aim)
}

// How far a drip that's on this petal may rise to find a gap. A crowded puddle may rise freely. A
// lone drip may by a cell, if the petal is turning, since a turning hollow's cells change.
fn Sweep.most_rise(self, cell: Cell, lift: Int, before: Field) -> Int {
  if before.has_water_beside(cell) { return longest_push }
  if @turn.y != 0.0 { max(lift, 1) } else { lift }
}

// Of the cells that the drip can go to without rising more than `rise`, the nearest to its aim.
fn nearest_gap(cell: Cell, aim: Cell, rise: Int, petals: Field, sweeps: [Sweep]) -> Cell? {
  claim if result is some(gap) {
    gap.row >= cell.row - rise and can_go(cell, gap, petals, sweeps)
  }

  for nudge in nudges {
    next = Cell { column: aim.column + nudge.column, row: aim.row + nudge.row }
    if next.row >= cell.row - rise and can_go(cell, next, petals, sweeps) { return next }
  }

  none
}

// A drip goes to its aim if nothing is in the way, and nowhere if a new piece has appeared on it.
// Wherever it goes, it's on its own side of every petal, and it's only higher for a reason.
pub spec fn is_left_at(
  end: Cell?,
  cell: Cell,
  before: Field,
  petals: Field,
  sweeps: [Sweep],
) -> Bool {
  aim = aim_of(cell, before.surface_under(cell), sweeps)
  if any sweep in sweeps { sweep.is_new and sweep.is_at(petals, cell) } { return end is none }
  is_near = (aim.column - cell.column).abs() <= 9 and (aim.row - cell.row).abs() <= 9
  (if is_near and aim.is_in_the_picture() and is_clear(cell, aim, petals, sweeps) { end == aim })
    and if end is some(to) {
      is_clear(cell, to, petals, sweeps)
        and (to.row >= cell.row
          or to == aim
          or may_rise(cell.row - to.row, cell, before, petals, sweeps))
    }
}

spec fn is_clear(from: Cell, to: Cell, petals: Field, sweeps: [Sweep]) -> Bool {
  petals.at(to) is not :petal(_) and every sweep in sweeps { not sweep.parts(from, to) }
}

// The drip is in a puddle, or it's one cell on a petal that turns, or a petal that touches it rises
// as far.
spec fn may_rise(height: Int, cell: Cell, before: Field, petals: Field, sweeps: [Sweep]) -> Bool {
  any sweep in sweeps {
    (sweep.carries(before.surface_under(cell))
        and (before.has_water_beside(cell) or (height == 1 and sweep.turn.y != 0.0)))
      or (sweep.touches(cell, before, petals, sweeps) and height <= sweep.rise_at(cell))
  }
}

// It was holding the drip up, or is in its way.
spec fn Sweep.touches(self, cell: Cell, before: Field, petals: Field, sweeps: [Sweep]) -> Bool {
  aim = aim_of(cell, before.surface_under(cell), sweeps)
  before.surface_under(cell)?.bearer == @bearer or @is_at(petals, aim) or @parts(cell, aim)
}

fn can_go(from: Cell, to: Cell, petals: Field, sweeps: [Sweep]) -> Bool {
  to.is_in_the_picture()
    and petals.at(to) is not :petal(_)
    and (to.column - from.column).abs() <= longest_push
    and (to.row - from.row).abs() <= longest_push
    and not is_parted(from, to, sweeps)
}

// These two are asked for every drip in every tick, where a loop takes half the time of `any`.
fn shows_a_new_piece(cell: Cell, petals: Field, sweeps: [Sweep]) -> Bool {
  claim result == any sweep in sweeps { sweep.is_new and sweep.is_at(petals, cell) }

  for sweep in sweeps {
    if sweep.is_new and sweep.is_at(petals, cell) { return true }
  }

  false
}

fn is_parted(from: Cell, to: Cell, sweeps: [Sweep]) -> Bool {
  claim result == any sweep in sweeps { sweep.parts(from, to) }

  for sweep in sweeps {
    if sweep.parts(from, to) { return true }
  }

  false
}

const nudges = nearest_first()

// Every move within a push's length. Of two that are equally long, the lower comes first.
fn nearest_first() -> List<Cell> {
  width = 2 * longest_push + 1
  List
    .filled_by(width * width, at => Cell {
      column: at % width - longest_push,
      row: at / width - longest_push,
    })
    .sorted_by(move => (move.column * move.column + move.row * move.row, -move.row))
}

// Where a drip comes out that has no way out: the first free cell straight below that's clear of
// the petals that were in its way.
pub fn soaked_to(cell: Cell, field: Field, sweeps: [Sweep]) -> Cell {
  claim field.is_free(result) and has_soaked(cell, result, sweeps)
  claim every row in cell.row..result.row {
    not (field.is_free(Cell { ..cell, row }) and has_soaked(cell, Cell { ..cell, row }, sweeps))
  }

  var out = cell
  while not field.is_free(out)
      or sweeps.any(sweep => sweep.parts(cell, out) and sweep.is_under(out)) {
    invariant out.column == cell.column and out.row >= cell.row
    invariant every row in cell.row..out.row {
      not (field.is_free(Cell { ..cell, row }) and has_soaked(cell, Cell { ..cell, row }, sweeps))
    }

    out = out.below()
  }

  out
}

// It has gone straight down, if anywhere, and isn't over any petal that it has been through.
pub spec fn has_soaked(from: Cell, to: Cell, sweeps: [Sweep]) -> Bool {
  to.column == from.column and to.row >= from.row and every sweep in sweeps {
    if sweep.parts(from, to) { not sweep.is_under(to) }
  }
}
