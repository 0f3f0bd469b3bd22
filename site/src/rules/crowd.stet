// Finds room for drips that moving petals have pressed together. Each is known by its position in
// a list.
import ./downhill { is_downhill }
import ./field { Cell, Field, has_only_filled, has_same_petals }

// A drip's trail begins where the petals left it, and goes on to wherever it was crowded. It's
// empty if the drip has no place yet. `seats` says which drip is in each cell of water.
pub type Crowd {
  pub readonly field: Field,
  pub readonly trails: List<List<Cell>>,
  seats: Map<Cell, Int> = Map(),
}
  // Each cell of water is the end of just one trail, and no trail ends in any other cell of the
  // grid.
  claim is_seated(@field, @trails, @seats)
  claim every trail in @trails { is_through_water(@field, trail) }

spec fn is_seated(field: Field, trails: [List<Cell>], seats: Map<Cell, Int>) -> Bool {
  (every cell: Cell { (field.at(cell) is :water) == seats.has(cell) })
    and (every cell, who in seats { 0 <= who < trails.size and trails[who].last() == cell })
    and every who, trail in trails {
      if trail.last() is some(cell) and cell.is_on_grid() { seats.get(cell) == who }
    }
}

spec fn is_through_water(field: Field, cells: [Cell]) -> Bool {
  every at in 1..cells.size { is_jostle(field, cells[at - 1], cells[at]) }
}

// One step out of a cell that another drip has, and not into a petal. It's only upward if there's
// no room below or to either side.
pub spec fn is_jostle(field: Field, from: Cell, to: Cell) -> Bool {
  field.at(from) is :water
    and field.at(to) is not :petal(_)
    and (is_downhill(from, to) or (to == from.above() and field.hems_in(from)))
}

// `aims` has where the petals left each drip, and `is_held` whether it was in a puddle or on a
// petal. A drip gets no place if it has no aim, or if that's in a full puddle which has no way out.
pub fn Crowd.new(take petals: Field, aims: [Cell?], is_held: fn(Int) -> Bool) -> Crowd {
  proved require petals.is_dry()
  proved require every aim in aims {
    if aim is some(cell) { petals.at(cell) is not :petal(_) }
  }

  claim has_same_petals(result.field, old petals) and result.trails.size == aims.size
  claim every who, trail in result.trails {
    if trail.is_empty() { is_taken(result.field, aims[who]) } else { trail[0] == aims[who] }
  }

  var crowd = Crowd { field: petals, trails: List.filled(aims.size, List<Cell>()) }
  for who, aim in aims {
    invariant has_same_petals(crowd.field, old petals) and crowd.trails.size == aims.size

    if aim is some(cell) and crowd.field.is_free(cell) { crowd.seat(who, [cell]) }
  }

  for who, aim in aims {
    invariant has_same_petals(crowd.field, old petals) and crowd.trails.size == aims.size
    invariant every other, trail in crowd.trails {
      if trail.is_empty() {
        other >= who or is_taken(crowd.field, aims[other])
      } else {
        trail[0] == aims[other]
      }
    }

    if aim is some(cell) and crowd.trails[who].is_empty() { crowd.squeeze_in(who, cell, is_held) }
  }

  crowd
}

pub spec fn is_taken(field: Field, aim: Cell?) -> Bool {
  if aim is some(cell) { field.at(cell) is :water }
}

// Gives a drip that has no place the free cell at the end of this trail.
pub fn Crowd.seat(edit self, who: Int, take trail: List<Cell>) {
  proved require 0 <= who < @trails.size and @trails[who].is_empty()
  proved require trail.last() is some(end)
    and @field.is_free(end)
    and is_through_water(@field, trail)

  claim has_same_petals(@field, old @field) and has_only_filled(old @field, @field)
  claim @trails.size == old @trails.size
  claim every other, now in @trails {
    now == if other == who { old trail } else { (old @trails)[other] }
  }

  cell = copy trail[trail.size - 1]
  @trails[who] = trail
  @field.put(cell, :water)
  if cell.is_on_grid() { @seats[cell] = who }
}

// Each drip on the way out moves on by one cell. One that was loose in the air goes on by itself,
// so that the rain which a bowl is carried into doesn't shove the puddle out.
fn Crowd.squeeze_in(edit self, who: Int, cell: Cell, is_held: fn(Int) -> Bool) {
  proved require 0 <= who < @trails.size and @trails[who].is_empty()
  proved require @field.at(cell) is not :petal(_)

  claim has_same_petals(@field, old @field) and has_only_filled(old @field, @field)
  claim @trails.size == old @trails.size
  claim every other, was in old @trails { other == who or @trails[other].first() == was.first() }
  claim if @trails[who].is_empty() { @field.at(cell) is :water } else { @trails[who][0] == cell }

  way = way_out(@field, cell) else return
  var mover = who, trail: List<Cell> = [cell]
  for at in 1..way.size {
    invariant is_seated(@field, @trails, @seats)
    invariant every other in @trails { is_through_water(@field, other) }
    invariant 0 <= mover < @trails.size and @trails[mover].is_empty()
    invariant trail.last() == way[at - 1] and is_through_water(@field, trail)
    invariant every other, was in old @trails {
      (if other == mover { trail.first() } else { @trails[other].first() })
        == if other == who { some(cell) } else { was.first() }
    }

    if is_held(mover) {
      @trails[mover] = trail
      mover = replace(edit @seats[way[at - 1]], mover)
      trail = replace(edit @trails[mover], [])
    }

    trail.push(way[at])
  }

  @seat(mover, trail)
}

// A cell, and the position of the one that the search came from.
data Visit { cell: Cell, from: Int }

spec fn is_search(field: Field, visits: [Visit], start: Cell) -> Bool {
  visits.first()?.cell == start and every at in 1..visits.size {
    0 <= visits[at].from < at and is_jostle(field, visits[visits[at].from].cell, visits[at].cell)
  }
}

// The shortest way from `start`, through water, to a free cell. It goes down or aside if it can.
fn way_out(field: Field, start: Cell) -> List<Cell>? {
  proved require field.at(start) is not :petal(_)

  claim match result {
    some(way) =>
      way.first() == start and is_through_water(field, way) and field.is_free(way[way.size - 1])
    none => field.at(start) is :water
  }

  var visits: List<Visit> = [Visit { cell: start, from: 0 }], seen = Set.of([start.index()]), at = 0
  while not field.is_free((try visits.get(at)).cell) {
    invariant is_search(field, visits, start) and (at == 0 or field.at(start) is :water)

    cell = copy visits[at].cell
    for next in cell.neighbors() {
      invariant is_search(field, visits, start) and at < visits.size and visits[at].cell == cell

      if field.at(next) is :petal(_) or not next.is_in_the_picture() { continue }
      if seen.has(next.index()) or (next == cell.above() and not field.hems_in(cell)) { continue }
      seen.add(next.index())
      visits.push(Visit { cell: next, from: at })
    }

    at += 1
  }

  var way: List<Cell> = [visits[at].cell]
  while at > 0 {
    invariant 0 <= at < visits.size and way.first() == visits[at].cell

    at = visits[at].from
    way.insert(0, visits[at].cell)
  }

  way
}
