// Finds room for drips that moving petals have pressed together. Each is known by its position in
// a list.
import ./downhill { is_downhill }
import ./field { Cell, Field, cell_of, columns, rows, has_only_filled, has_same_petals }

// No drip has this position. An optional would be plainer, but it slows the search in a browser.
const nobody = -1

// A drip's course begins where the petals left it, and goes on to wherever it was crowded. It's
// empty if the drip has no place yet. `seats` says which drip is in each cell of water, and
// `searched_for` which drip's search was the last to reach it. Both go by the cell's index.
pub type Crowd {
  pub readonly field: Field,
  pub readonly courses: List<List<Cell>>,
  seats: List<Int> = List.filled(columns * rows, nobody),
  searched_for: List<Int> = List.filled(columns * rows, nobody),
}
  // Each cell of water is the end of just one course, and no course ends in any other cell of the
  // grid.
  claim is_seated(@field, @courses, @seats)
  claim every course in @courses { is_through_water(@field, course) }

spec fn is_seated(field: Field, courses: [List<Cell>], seats: [Int]) -> Bool {
  seats.size == columns * rows
    and (every cell: Cell {
      if field.at(cell) is :water {
        who = seats[cell.index()]
        0 <= who < courses.size and courses[who].last() == cell
      }
    })
    and every who, course in courses {
      if course.last() is some(cell) and cell.is_on_grid() {
        field.at(cell) is :water and seats[cell.index()] == who
      }
    }
}

spec fn is_through_water(field: Field, cells: [Cell]) -> Bool {
  every at in 1..cells.size { is_jostle(field, cells[at - 1], cells[at]) }
}

// One step out of a cell that another drip has, and not into a petal. It's only upward if there's
// no room below or to either side.
pub spec fn is_jostle(field: Field, from: Cell, to: Cell) -> Bool {
  field.at(from) is :water
    and field.at(to) is not :petal(_)
    and (is_downhill(from, to) or (to == from.above() and field.hems_in(from)))
}

// `aims` has where the petals left each drip, and `is_held` whether it was in a puddle or on a
// petal. A drip gets no place if it has no aim, or if that's in a full puddle which has no way out.
pub fn Crowd.new(take petals: Field, aims: [Cell?], is_held: fn(Int) -> Bool) -> Crowd {
  proved require petals.is_dry()
  proved require every aim in aims {
    if aim is some(cell) { petals.at(cell) is not :petal(_) }
  }

  claim has_same_petals(result.field, old petals) and result.courses.size == aims.size
  claim every who, course in result.courses {
    if course.is_empty() { is_taken(result.field, aims[who]) } else { course[0] == aims[who] }
  }

  var crowd = Crowd { field: petals, courses: List.filled(aims.size, List<Cell>()) }
  for who, aim in aims {
    invariant has_same_petals(crowd.field, old petals) and crowd.courses.size == aims.size

    if aim is some(cell) and crowd.field.is_free(cell) { crowd.seat(who, [cell]) }
  }

  for who, aim in aims {
    invariant has_same_petals(crowd.field, old petals) and crowd.courses.size == aims.size
    invariant every other, course in crowd.courses {
      if course.is_empty() {
        other >= who or is_taken(crowd.field, aims[other])
      } else {
        course[0] == aims[other]
      }
    }

    if aim is some(cell) and crowd.courses[who].is_empty() { crowd.squeeze_in(who, cell, is_held) }
  }

  crowd
}

pub spec fn is_taken(field: Field, aim: Cell?) -> Bool {
  if aim is some(cell) { field.at(cell) is :water }
}

// Gives a drip that has no place the free cell at the end of this course.
pub fn Crowd.seat(edit self, who: Int, take course: List<Cell>) {
  proved require 0 <= who < @courses.size and @courses[who].is_empty()
  proved require course.last() is some(end)
    and @field.is_free(end)
    and is_through_water(@field, course)

  claim has_same_petals(@field, old @field) and has_only_filled(old @field, @field)
  claim @courses.size == old @courses.size
  claim every other, now in @courses {
    now == if other == who { old course } else { (old @courses)[other] }
  }

  cell = copy course[course.size - 1]
  @courses[who] = course
  @field.put(cell, :water)
  if cell.is_on_grid() { @seats[cell.index()] = who }
}

// Each drip on the way out moves on by one cell. One that was loose in the air goes on by itself,
// so that the rain which a bowl is carried into doesn't shove the puddle out.
fn Crowd.squeeze_in(edit self, who: Int, cell: Cell, is_held: fn(Int) -> Bool) {
  proved require 0 <= who < @courses.size and @courses[who].is_empty()
  proved require @field.at(cell) is not :petal(_)

  claim has_same_petals(@field, old @field) and has_only_filled(old @field, @field)
  claim @courses.size == old @courses.size
  claim every other, was in old @courses { other == who or @courses[other].first() == was.first() }
  claim if @courses[who].is_empty() { @field.at(cell) is :water } else { @courses[who][0] == cell }

  way = way_out(@field, cell, who, edit @searched_for) else return
  var mover = who, course: List<Cell> = [cell]
  for at in 1..way.size {
    invariant is_seated(@field, @courses, @seats)
    invariant 0 <= mover < @courses.size and @courses[mover].is_empty()
    invariant course.last() == way[at - 1] and is_through_water(@field, course)
    invariant every other, was in old @courses {
      (if other == mover { course.first() } else { @courses[other].first() })
        == if other == who { some(cell) } else { was.first() }
    }

    if is_held(mover) {
      @courses[mover] = course
      mover = replace(edit @seats[way[at - 1].index()], mover)
      course = replace(edit @courses[mover], [])
    }

    course.push(way[at])
  }

  @seat(mover, course)
}

// The index of each cell that a search has reached, and the position of the one that it came from.
spec fn is_search(field: Field, visits: [Size], came_from: [Int], start: Cell) -> Bool {
  came_from.size == visits.size > 0
    and cell_of(visits[0]) == start
    and (every index in visits { field.at(cell_of(index)) is :water })
    and every at in 1..visits.size {
      0 <= came_from[at] < at
        and is_jostle(field, cell_of(visits[came_from[at]]), cell_of(visits[at]))
    }
}

// The ways out of a cell, in the order that they're tried.
type Exit = down | left | right | up

// The shortest way from `start`, through water, to a free cell. It goes down or aside if it can.
// Deep puddles take hundreds of these searches in a tick, so it goes by the cells' indexes, and
// they all share `searched_for`. That's enough since each drip is searched for once at most.
fn way_out(field: Field, start: Cell, who: Int, edit searched_for: List<Int>) -> List<Cell>? {
  proved require field.at(start) is not :petal(_)

  claim match result {
    some(way) =>
      way.first() == start and is_through_water(field, way) and field.is_free(way[way.size - 1])
    none => field.at(start) is :water
  }

  if field.is_free(start) { return [start] }
  var visits: List<Size> = [start.index()], came_from: List<Int> = [0], at = 0
  searched_for[start.index()] = who
  while at < visits.size {
    // Each cell so far is a jostle from an earlier one, so a way can be read back from any of them.
    invariant is_search(field, visits, came_from, start)

    index = copy visits[at]
    (has_left, has_right) = (index % columns > 0, index % columns < columns - 1)
    for tried, exit in Exit.all {
      // No exit that has been tried led to a free cell.
      invariant if tried > Int(Exit.down) { not field.is_free(cell_of(index).below()) }
      invariant if tried > Int(Exit.left) and has_left {
        not field.is_free(cell_of(index).beside(-1))
      }

      invariant if tried > Int(Exit.right) and has_right {
        not field.is_free(cell_of(index).beside(1))
      }

      // Beyond the picture's side is air, so a drip that's there is never hemmed in enough to rise.
      next = match exit {
        :down => index + columns
        :left if has_left => index - 1
        :right if has_right => index + 1
        :up if has_left and has_right and index >= columns => index - columns
        else => continue
      }

      match field.at_index(next) {
        :air => return way_to(field, visits, came_from, at) + [cell_of(next)]
        :water if searched_for[next] != who => {
          searched_for[next] = who
          visits.push(next)
          came_from.push(at)
        }
        else => continue
      }
    }

    at += 1
  }

  none
}

fn way_to(field: Field, visits: [Size], came_from: [Int], end: Int) -> List<Cell> {
  proved require 0 <= end < visits.size and is_search(field, visits, came_from, cell_of(visits[0]))

  claim result.first() == cell_of(visits[0]) and result.last() == cell_of(visits[end])
  claim is_through_water(field, result)

  var way: List<Cell> = [cell_of(visits[end])], at = end
  while at > 0 {
    invariant 0 <= at < visits.size and way.first() == cell_of(visits[at])

    at = came_from[at]
    way.insert(0, cell_of(visits[at]))
  }

  way
}
