import ./column { sisters }
import ./flower { Flower }
import ./helpers { strip_of }
import ./petal { Grip }
import ./point { Point }

// There are few enough choices that a move often repeats or cancels an earlier one.
type Notch = Int where 0 <= it <= 2

type Move =
  | hand(Flower)
  | put_down
  | step(is_forward: Bool)
  | slide(Setting, Notch)
  | drag(Part, List<Notch>)
  | undo

data Table { column: Column, history: History = History() }

fn with_two_petals() -> Table {
  var column = Column()
  for id in 0..2 { column.hand(id, strip_of(:poppy)) }
  Table { column }
}

fn Table.grip_of(self, id: Int) -> Grip {
  @column.ants[@column.rank_of(id)].petal?.grip else Grip {}
}

fn Table.note(edit self, id: Int, deed: Deed, before: Layout) {
  @history.note(Change { id, deed, before }, @column.layout())
}

fn Table.make(edit self, id: Int, move: Move) {
  (before, grip) = (@column.layout(), @grip_of(id))
  match move {
    :hand(flower) => {
      @column.hand(id, strip_of(flower))
      @note(id, :hand_over(Frozen.of(strip_of(flower))), before)
    }
    :put_down => {
      @column.put_down(id)
      @note(id, :put_down, before)
    }
    :step(is_forward) => {
      @column.step(id, is_forward)
      @note(id, :step(is_forward), before)
    }
    :slide(setting, notch) => {
      @column.hold(id, match setting {
        :tilt => Grip { ..grip, tilt: notch }
        :height => Grip { ..grip, height: 80 + notch }
        :lean => Grip { ..grip, lean: notch }
      })

      @note(id, :slide(setting), before)
    }
    :drag(part, notches) => {
      for notch in notches {
        so_far = @column.layout()
        match part {
          :ant => @column.move(id, 248 + 400 * notch)
          :petal => @column.carry_to(id, Point(248.0 + 400.0 * F64(notch), 228.0))
          :knob => @column.hold(id, Grip { ..grip, tilt: notch })
        }

        @note(id, :drag(part), so_far)
      }

      @history.end_drag()
    }
    :undo => _ = @history.undo(edit @column)
  }
}

fn Table.undo_all(edit self) -> Int {
  var count = 0
  while @history.undo(edit @column) is not none { count += 1 }
  count
}

// This reads the column for itself, in case a layout leaves something out.
type Seen = (List<Int>, List<(Int, Flower?, Grip?)>)

fn seen(column: Column) -> Seen {
  (column.places, column.ants.map(ant => (ant.id, ant.petal?.piece.flower, ant.petal?.grip)))
}

// A slow model, which forgets nothing. `run` is the slider that a change is of, until an Undo.
data Remembered { id: Int, before: Seen, run: Setting? }

test "Undo agrees with a model of the rules" (steps: Notch, moves: List<(Bool, Move)>) {
  var table = with_two_petals(), model = List<Remembered>()
  lead_in = List.filled_by(steps * 9, at => (true, Move.step(at % 2 == 0)))
  for (is_edie, move) in lead_in + moves + List.filled(21, (true, Move.undo)) {
    (id, before) = (if is_edie { 1 } else { 0 }, seen(table.column))
    if move is :undo {
      model = model[max(model.size - 20, 0)..].map(change => Remembered { ..change, run: none })
      undone = model.pop()
      expect table.history.undo(edit table.column)?.id == undone?.id
      expect seen(table.column) == (undone?.before else before)
    } else {
      table.make(id, move)
      run = if move is :slide(setting, _) { some(setting) } else { none }
      goes_on = run is not none and model.last()?.run == run and model.last()?.id == id
      if not goes_on { model.push(Remembered { id, before, run }) }
      if move is not :hand(_) and model.last()?.before == seen(table.column) { _ = model.pop() }
    }

    expect table.history.is_empty() == model.is_empty()
  }

  expect table.history.is_empty()
}

test "sliders and drags that end where they began don't use up any of the 20 changes" {
  var table = with_two_petals()
  start = seen(table.column)
  for at in 0..20 { table.make(sisters - 1, :step(at % 2 == 0)) }
  for move in [Move.slide(:tilt, 1), :slide(:lean, 2), :slide(:lean, 0), :slide(:tilt, 0)] {
    table.make(0, move)
    table.make(0, :drag(:knob, [2, table.grip_of(0).tilt]))
  }

  expect table.undo_all() == 20 and seen(table.column) == start
}

test "moves of one slider are parted by another change or an Undo, and by nothing else" {
  (id, between, changes) = each(
    (1, Move.slide(:tilt, 1), 3),
    (0, Move.slide(:lean, 1), 3),
    (0, Move.drag(:knob, [0]), 3),
    (0, Move.slide(:lean, 0), 1),
    (2, Move.put_down, 1),
  )
  is_undone = changes == 3 and each(false, true)
  var table = with_two_petals()
  table.make(0, :slide(:tilt, 1))
  table.make(id, between)
  if is_undone { table.make(id, :undo) }
  table.make(0, :slide(:tilt, 2))
  expect table.undo_all() == if is_undone { 2 } else { changes }
}

test "a piece just like the last is a change, and the water sees its Undo as a new piece" {
  var table = with_two_petals()
  table.make(0, :hand(:poppy))
  hoists = copy table.column.ants[0].hoists
  expect table.undo_all() == 1 and table.column.ants[0].hoists > hoists
}
