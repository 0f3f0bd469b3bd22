// The changes that someone has made to the column, and taking them back.
import ./column { Column, Layout, is_arranged_as, is_only_rearranged }
import ./scissors { Piece }

const most_undos = 20

pub table Setting | label: Str {
  tilt            | "Tilt"
  height          | "Height"
  lean            | "Lean"
}

pub type Part = ant | petal | knob

pub type Deed =
  | hand_over(Frozen<Piece>)
  | put_down
  | step(is_forward: Bool)
  | slide(Setting)
  | drag(Part)

// `id` is the sister's, and `before` is how they all were just before it.
pub data Change { id: Int, deed: Deed, before: Layout }

// The oldest change is first, and the first `settled` of them are over. A later one is of a slider
// or a drag, which may go on, and may even end where it began. So nothing is forgotten to make room
// for it until it's settled.
pub type History { changes: List<Change> = [], settled: Int = 0 }
  claim 0 <= @settled <= min(@changes.size, most_undos)

pub fn History.new() -> History { History {} }

pub fn History.is_empty(self) -> Bool { @changes.is_empty() }

// Call this after each deed, and after each move of a slider or a drag.
pub fn History.note(edit self, change: Change, after: Layout) {
  // A deed that goes on from the newest change is part of it, and may cancel it. Any other becomes
  // the newest, unless it alters nothing.
  claim if (old self).is_continued_by(change) {
    if after == (old @changes)[old @changes.size - 1].before {
      identical(@changes[..], (old @changes)[..old @changes.size - 1])
    } else {
      identical(self, old self)
    }
  } else if after == change.before and change.deed is not :hand_over(_) {
    identical(self, old self)
  } else {
    is_end_of(@changes, old @changes + [change])
  }

  if @is_continued_by(change) {
    if after == @changes[@changes.size - 1].before { _ = @changes.pop() }
    return
  }

  // Even a piece that's just like the last has left someone's hand.
  if after == change.before and change.deed is not :hand_over(_) { return }
  @changes.push(change)
  if change.deed is not :slide(_) | :drag(_) { @settle() }
}

fn History.is_continued_by(self, change: Change) -> Bool {
  @changes[@settled..].last() is some(last) and last.id == change.id and last.deed == change.deed
}

// It has the last 20 of them at least, in order and unaltered.
spec fn is_end_of(kept: [Change], all: [Change]) -> Bool {
  min(all.size, 20) <= kept.size <= all.size
    and every at, change in kept { identical(change, all[all.size - kept.size + at]) }
}

// A drag that altered nothing doesn't come between two moves of a slider.
pub fn History.end_drag(edit self) {
  claim is_end_of(@changes, old @changes)

  if @changes[@settled..].any(change => change.deed is :drag(_)) { @settle() }
}

fn History.settle(edit self) {
  @changes.remove_range(0, max(@changes.size - most_undos, 0))
  @settled = @changes.size
}

// Takes back the newest change, and returns it.
pub fn History.undo(edit self, edit column: Column) -> Change? {
  claim identical(result, (old @changes).last())
  claim match result {
    some(change) => is_arranged_as(column, change.before)
    none => identical(column, old column)
  }

  claim is_only_rearranged(old column, column)

  // The 19 changes before it are left, and they're all over.
  claim if result is some(change) {
    @changes.size < 20 and is_end_of(@changes + [change], old @changes)
  }

  claim @settled == @changes.size

  @settle()
  change = try @changes.pop()
  @settled = @changes.size

  // Her earlier piece is hoisted afresh, even if the two were cut just the same.
  if change.deed is :hand_over(_) { column.put_down(change.id) }
  column.restore(change.before)
  change
}
