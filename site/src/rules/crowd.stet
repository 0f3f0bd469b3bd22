// Finds room for drips that moving petals have pressed together. Each is known by its position in
// a list.
import ./field { Cell, Field }

// A drip's trail begins where the petals left it, and goes on to wherever it was crowded. It's
// empty if the drip has no place yet. `seats` says which drip is in each cell of water.
pub type Crowd {
  pub readonly field: Field,
  pub readonly trails: List<List<Cell>>,
  seats: Map<Cell, Int> = Map(),
}

// `aims` has where the petals left each drip, and `is_held` whether it was in a puddle or on a
// petal. A drip gets no place if it has no aim, or if that's in a full puddle which has no way out.
pub fn Crowd.new(take petals: Field, aims: [Cell?], is_held: [Bool]) -> Crowd {
  var crowd = Crowd { field: petals, trails: List.filled(aims.size, List<Cell>()) }
  for who, aim in aims {
    if aim is some(cell) and crowd.field.is_free(cell) { crowd.seat(who, cell) }
  }

  for who, aim in aims {
    if aim is some(cell) and crowd.trails[who].is_empty() { crowd.squeeze_in(who, cell, is_held) }
  }

  crowd
}

pub fn Crowd.seat(edit self, who: Int, cell: Cell) {
  @trails[who].push(cell)
  @field.put(cell, :water)
  if cell.is_on_grid() { @seats[cell] = who }
}

// Each drip on the way out moves on by one cell. One that was loose in the air goes on by itself,
// so that the rain which a bowl is carried into doesn't shove the puddle out.
fn Crowd.squeeze_in(edit self, who: Int, cell: Cell, is_held: [Bool]) {
  way = way_out(@field, cell) else return
  var mover = who
  for taken in way[..way.size - 1] {
    @trails[mover].push(taken)
    if is_held[mover] { mover = replace(edit @seats[taken], mover) }
  }

  @seat(mover, way[way.size - 1])
}

// A cell, and the position of the one that the search came from.
data Visit { cell: Cell, from: Int }

// The shortest way from `start`, through water, to a free cell. It goes down or aside if it can.
fn way_out(field: Field, start: Cell) -> List<Cell>? {
  var visits: List<Visit> = [Visit { cell: start, from: 0 }], seen = Set.of([start.index()]), at = 0
  while at < visits.size {
    cell = copy visits[at].cell
    if field.is_free(cell) { return way_to(at, visits) }
    for next in cell.neighbors() {
      if field.at(next) is :petal(_) or not next.is_in_the_picture() { continue }
      if seen.has(next.index()) or (next == cell.above() and not field.hems_in(cell)) { continue }
      seen.add(next.index())
      visits.push(Visit { cell: next, from: at })
    }

    at += 1
  }

  none
}

fn way_to(end: Int, visits: [Visit]) -> List<Cell> {
  var way: List<Cell> = [visits[end].cell], at = end
  while at > 0 {
    at = visits[at].from
    way.insert(0, visits[at].cell)
  }

  way
}
