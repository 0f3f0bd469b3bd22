// The path that the ants are on, and which parts of it are out of the rain.
import ./drip { Drip }
import ./field { cell_size, columns, line_at }
import ./ink { Hue }

const ticks_to_dry = 90

pub data Splash { key id: Int, column: Int, hue: Hue, age: Int = 0 }

pub fn Splash.x(self) -> F64 { (F64(@column) + 0.5) * cell_size }

pub type Ground {
  pub readonly splashes: List<Splash> = [],
  is_wet: List<Bool> = List.filled(columns, true),
}

pub fn Ground.new() -> Ground { Ground {} }

// A column is wet if the rain has a way down to it, or if a drip has landed there lately.
pub fn Ground.tick(edit self, is_rained_on: [Bool], landed: [Drip]) {
  claim every column in 0..columns {
    @is_dry(column)
      == (is_rained_on.get(column) == false
        and (every drip in landed { drip.cell.column != column })
        and every splash in old @splashes {
          splash.column != column or splash.age + 1 >= ticks_to_dry
        })
  }

  for edit splash in @splashes { splash.age += 1 }
  @splashes.retain(splash => splash.age < ticks_to_dry)
  spec kept = @splashes
  for at, drip in landed {
    invariant @splashes.size == kept.size + at
    invariant every index in 0..at {
      @splashes[kept.size + index].column == landed[index].cell.column
    }

    @splashes.push(Splash { id: drip.id, column: drip.cell.column, hue: drip.ink.hue() })
  }

  @is_wet = is_rained_on
  for at, splash in @splashes {
    invariant every column in 0..columns {
      @is_dry(column)
        == (is_rained_on.get(column) == false
          and every done in @splashes[..at] { done.column != column })
    }

    if 0 <= splash.column < columns { @is_wet[splash.column] = true }
  }
}

pub spec fn Ground.is_dry(self, column: Int) -> Bool { @is_wet.get(column) == false }

pub fn Ground.is_dry_between(self, left: F64, right: F64) -> Bool {
  claim result == every column in line_at(left)..=line_at(right) { @is_dry(column) }

  for column in line_at(left)..=line_at(right) {
    if @is_wet.get(column) != false { return false }
  }

  true
}

// The left and right ends of each wet stretch, as far as it lies between these two spots.
pub fn Ground.wet_stretches(self, left: F64, right: F64) -> List<(F64, F64)> {
  stretches_where(line_at(left), line_at(right), column => @is_wet.get(column) != false)
}

// The left and right ends of each dry stretch.
pub fn Ground.dry_stretches(self) -> List<(F64, F64)> {
  stretches_where(0, columns - 1, column => @is_wet.get(column) == false)
}

// Of the columns from `first` to `last`, it joins up those that are wanted and side by side.
fn stretches_where(first: Int, last: Int, is_wanted: fn(Int) -> Bool) -> List<(F64, F64)> {
  var stretches = List<(F64, F64)>(), start = first
  for column in first..=last + 1 {
    if column <= last and is_wanted(column) { continue }
    if column > start {
      stretches.push((F64(start) * cell_size, F64(column) * cell_size))
    }

    start = column + 1
  }

  stretches
}

test "a leak parts a dry stretch, which joins up again as it dries" {
  sheltered = List.filled_by(columns, column => column < 10 or column >= 30)
  var ground = Ground()
  ground.tick(sheltered, [Drip(0, 20)])
  expect ground.dry_stretches() == [(40.0, 80.0), (84.0, 120.0)]
  expect ground.is_dry_between(40.0, 79.0) and not ground.is_dry_between(40.0, 80.0)

  for _ in 0..90 { ground.tick(sheltered, []) }
  expect ground.dry_stretches() == [(40.0, 120.0)]
}
