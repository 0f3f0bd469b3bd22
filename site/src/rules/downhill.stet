// The one rule by which water runs. Gutters, puddles and overflows all come from it.
import ./field { Cell, Field, columns }

pub table Side | step: Int {
  left         | -1
  right        | 1
}

// A drip falls if it can. Otherwise it runs toward the nearest place where it could, and if there's
// none it stays. `tie` is the way that it goes from the very middle of a ridge.
pub fn next_cell(field: Field, cell: Cell, tie: Side) -> Cell? {
  // Nothing hangs in the air.
  claim if field.is_free(cell.below()) { result == cell.below() }

  // Water never climbs, never jumps, and never goes into a petal or another drip.
  claim if result is some(next) { is_downhill(cell, next) and field.is_free(next) }

  // It only runs level on its way to a drop.
  claim if result == cell.beside(-1) { has_drop(field, cell, :left) }
  claim if result == cell.beside(1) { has_drop(field, cell, :right) }

  if field.is_free(cell.below()) { return cell.below() }
  if field.hems_in(cell) { return none }

  // A drip that has caught up with another in midair waits its turn.
  if field.surface_under(cell) is none { return none }

  next = cell.beside((try nearer_drop(field, cell, tie)).step)
  if field.is_free(next) { next } else { none }
}

pub spec fn is_downhill(from: Cell, to: Cell) -> Bool {
  (to.row == from.row + 1 and to.column == from.column)
    or (to.row == from.row and (to.column == from.column + 1 or to.column == from.column - 1))
}

spec fn has_drop(field: Field, cell: Cell, side: Side) -> Bool {
  distance_to_drop(field, cell, side) is not none
}

fn nearer_drop(field: Field, cell: Cell, tie: Side) -> Side? {
  match (distance_to_drop(field, cell, :left), distance_to_drop(field, cell, :right)) {
    (none, none) => none
    (some(_), none) => :left
    (none, some(_)) => :right
    (some(left), some(right)) => if left == right {
      tie
    } else if left < right {
      :left
    } else {
      :right
    }
  }
}

// How far along the row the first way down is. It's none if a petal comes first.
fn distance_to_drop(field: Field, cell: Cell, side: Side) -> Int? {
  claim if result is some(distance) {
    distance >= 1
      and field.is_free(cell.beside(side.step * distance).below())
      and every nearer in 1..=distance {
        field.at(cell.beside(side.step * nearer)) is not :petal(_)
      }
  }

  for distance in 1..columns {
    along = cell.beside(side.step * distance)
    if field.at(along) is :petal(_) { return none }
    if field.is_free(along.below()) { return distance }
  }

  none
}
