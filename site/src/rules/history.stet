// The changes that someone has made to the column, and taking them back.
import ./column { Column, Layout }
import ./scissors { Piece }

const most_undos = 20

pub table Setting | label: Str {
  tilt            | "Tilt"
  height          | "Height"
  lean            | "Lean"
}

pub type Part = ant | petal | knob

pub type Deed =
  | hand_over(Frozen<Piece>)
  | put_down
  | step(is_forward: Bool)
  | slide(Setting)
  | drag(Part)

// `id` is the sister's, and `before` is how they all were just before it.
pub data Change { id: Int, deed: Deed, before: Layout }

// The oldest change is first, and the first `settled` of them are over. A later one is of a slider
// or a drag, which may go on, and may even end where it began. So nothing is forgotten to make room
// for it until it's settled.
pub type History { changes: List<Change> = [], settled: Int = 0 }

pub fn History.new() -> History { History {} }

pub fn History.is_empty(self) -> Bool { @changes.is_empty() }

// Call this after each deed, and after each move of a slider or a drag.
pub fn History.note(edit self, change: Change, after: Layout) {
  if @changes[@settled..].last() is some(last)
      and last.id == change.id
      and last.deed == change.deed {
    if after == last.before { _ = @changes.pop() }
    return
  }

  // Even a piece that's just like the last has left someone's hand.
  if after == change.before and change.deed is not :hand_over(_) { return }
  @changes.push(change)
  if change.deed is not :slide(_) | :drag(_) { @settle() }
}

// A drag that altered nothing doesn't come between two moves of a slider.
pub fn History.end_drag(edit self) {
  if @changes[@settled..].any(change => change.deed is :drag(_)) { @settle() }
}

fn History.settle(edit self) {
  @changes.remove_range(0, max(@changes.size - most_undos, 0))
  @settled = @changes.size
}

// Takes back the newest change, and returns it.
pub fn History.undo(edit self, edit column: Column) -> Change? {
  @settle()
  change = try @changes.pop()
  @settled = @changes.size

  // Her earlier piece doesn't take over this one's puddle, even if they were cut just the same.
  if change.deed is :hand_over(_) { column.put_down(change.id) }
  column.restore(change.before)
  change
}
