// All the water between the cloud and the ground, and the petals that are in its way.
import ./crowd { Crowd, is_jostle, is_taken }
import ./downhill { Side, next_cell }
import ./drip { Drip, has_flowed, has_only_moved }
import ./field {
  Cell, Field, Surface, columns, ground_row, has_only_filled, has_same_petals, rows,
  supports_are_below,
}
import ./flower { dye_of }
import ./sweep { Sweep, has_soaked, push_of, soaked_to }

pub type Water {
  pub readonly field: Field = Field(),
  pub readonly drips: List<Drip> = [],
  pub readonly fallen: Int = 0,

  // For each column, whether rain gets to the ground there, as of the latest forecast.
  pub readonly is_rained_on: List<Bool> = List.filled(columns, true),
}
  // No drip is inside a petal or another drip, and the grid has water only where there's a drip.
  claim is_map_of(@field, @drips)
  // No drip is there twice.
  claim every later, drop in @drips {
    drop.id < @fallen and every earlier in 0..later { @drips[earlier].id < drop.id }
  }

spec fn is_map_of(field: Field, drips: [Drip]) -> Bool {
  (every later, drop in drips {
    if drop.cell.is_on_grid() {
      field.at(drop.cell) is :water
        and every earlier in 0..later { drips[earlier].cell != drop.cell }
    }
  })
    and every cell: Cell {
      if field.at(cell) is :water {
        any drop in drips { drop.cell == cell }
      }
    }
}

pub fn Water.new() -> Water { Water {} }

pub fn Water.rain_on(edit self, column: Int) {
  claim has_same_petals(@field, old @field)
  claim @drips
    == if (old @field).is_free(Cell { column, row: 0 }) {
      old @drips + [Drip(old @fallen, column)]
    } else {
      old @drips
    }

  raindrop = Drip(@fallen, column)
  if not @field.is_free(raindrop.cell) { return }
  @field.put(raindrop.cell, :water)
  @drips.push(raindrop)
  @fallen += 1
}

// Lets one tick pass, and returns the drips that reached the ground.
pub fn Water.flow(edit self, is_on_an_ant: fn(Cell) -> Bool) -> List<Drip> {
  // No drip appears from nowhere, and none vanishes before it lands.
  claim @drips.size + result.size == old @drips.size
  claim every landed in result { landed.cell.row >= ground_row }
  claim every drop in @drips { drop.cell.row < ground_row }

  // Each drip goes on from where it was, by at most one step downhill, and there are no others.
  claim every was in old @drips {
    (any now in @drips { has_run(old @field, was, now) })
      or any now in result { has_run(old @field, was, now) }
  }

  claim every now in @drips {
    any was in old @drips { has_run(old @field, was, now) }
  }

  claim every now in result {
    any was in old @drips { has_run(old @field, was, now) }
  }

  claim has_same_petals(@field, old @field)

  @run_downhill(is_on_an_ant)
  on_the_ground = @drips.filter(drop => drop.cell.row >= ground_row)
  @drips.retain(drop => drop.cell.row < ground_row)
  on_the_ground
}

fn Water.run_downhill(edit self, is_on_an_ant: fn(Cell) -> Bool) {
  claim has_same_petals(@field, old @field)
  claim @drips.size == old @drips.size
  claim every at, was in old @drips { has_run(old @field, was, @drips[at]) }

  // Nothing hangs in the air. A drip falls into a free cell, unless another gets there first.
  claim every was in old @drips {
    if (old @field).is_free(was.cell.below()) and not is_on_an_ant(was.cell) {
      any now in @drips { now.cell == was.cell.below() }
    }
  }

  for at, edit drop in @drips {
    invariant is_map_of(@field, @drips) and has_same_petals(@field, old @field)

    // Those that have had their turn have run on, and filled any free cell below them.
    invariant every done in 0..at { has_run(old @field, (old @drips)[done], @drips[done]) }
    invariant every was in (old @drips)[..at] {
      if (old @field).is_free(was.cell.below()) and not is_on_an_ant(was.cell) {
        any now in @drips[..at] { now.cell == was.cell.below() }
      }
    }

    // Most of a deep puddle has nowhere to go, and is left in peace.
    if drop.is_pooled() and @field.hems_in(drop.cell) { continue }
    from = copy drop.cell
    proof supports_are_below(@field, old @field, from)
    drop.flow(@field, is_on_an_ant(from))
    if drop.cell != from {
      @field.put(from, :air)
      @field.put(drop.cell, :water)
    }
  }
}

// It has flowed for a tick. It can't leave a petal without its dye, and takes none from elsewhere.
pub spec fn has_run(petals: Field, was: Drip, now: Drip) -> Bool {
  has_flowed(was, now)
    and (if now.cell != was.cell and petals.at(was.cell.below()) is :petal(surface) {
      now.ink == was.ink.mixed_with(dye_of(surface.flower))
    })
    and (now.ink == was.ink or any surface: Surface {
      petals.has_below(was.cell, surface) and now.ink == was.ink.mixed_with(dye_of(surface.flower))
    })
}

pub proof fn runs_alike(one: Field, other: Field) {
  require has_same_petals(one, other)

  claim every was: Drip {
    every now: Drip {
      if has_run(one, was, now) { has_run(other, was, now) }
    }
  }

  prove every cell: Cell {
    every surface: Surface {
      if one.has_below(cell, surface) { other.has_below(cell, surface) }
    }
  }
}

// The ant whose petal has this drip in a puddle.
pub fn Water.bearer_of(self, drop: Drip) -> Int? {
  if drop.is_pooled() { @field.surface_under(drop.cell)?.bearer } else { none }
}

// Puts the petals in new places. `sweeps` says how each of them got there.
pub fn Water.move_petals(edit self, take petals: Field, sweeps: [Sweep]) {
  proved require petals.is_dry()

  claim @drips.size == old @drips.size
  claim has_same_petals(@field, old petals)
  claim every at, was in old @drips {
    aim = push_of(was.cell, old @field, old petals, sweeps).to
    is_displaced(was, @drips[at], aim, @field, sweeps)
  }

  var aims = List<Cell?>(), is_held = List<Bool>()
  for at, drop in @drips {
    invariant aims.size == at and every done, was in @drips[..at] {
      aims[done] == push_of(was.cell, @field, petals, sweeps).to
    }

    push = push_of(drop.cell, @field, petals, sweeps)
    aims.push(push.to)
    is_held.push(push.was_held)
  }

  var crowd = Crowd(petals, aims, who => is_held[who])
  for at, edit drop in @drips {
    invariant has_same_petals(crowd.field, old petals) and crowd.courses.size == aims.size
    invariant every done in 0..at {
      crowd.courses[done].last() == @drips[done].cell
        and is_displaced((old @drips)[done], @drips[done], aims[done], crowd.field, sweeps)
    }

    invariant every who in at..aims.size {
      if crowd.courses[who].is_empty() {
        is_taken(crowd.field, aims[who])
      } else {
        crowd.courses[who][0] == aims[who]
      }
    }

    spec was = drop
    spec field = crowd.field
    if crowd.courses[at].is_empty() {
      drop.move_to(soaked_to(drop.cell, crowd.field, sweeps), :soaked)
      prove is_displaced(was, drop, aims[at], field, sweeps)
      crowd.seat(at, [drop.cell])
      proof stays_displaced(field, crowd.field, sweeps)
    } else if crowd.courses[at].size > 1 or crowd.courses[at][0] != drop.cell {
      // Most drips stay put, and skipping those saves time. In a browser, calling an `edit` method
      // may first copy the drip, even if the method then changes nothing.
      drop.take_course(crowd.courses[at])
      prove is_crowded_from(crowd.courses[at][0], was, drop, field)
    }
  }

  @field = crowd.field
}

// The drip has been pushed to its aim, and from there only crowded. Or it had no aim, or another
// drip has that, and it has soaked down in one step.
pub spec fn is_displaced(was: Drip, now: Drip, aim: Cell?, field: Field, sweeps: [Sweep]) -> Bool {
  has_only_moved(was, now)
    and ((aim is some(cell) and is_crowded_from(cell, was, now, field))
      or (is_taken(field, aim)
        and now.route.size <= was.route.size + 1
        and has_soaked(was.cell, now.cell, sweeps)))
}

// Its route goes straight to the aim, and then on by a cell at a time.
spec fn is_crowded_from(aim: Cell, was: Drip, now: Drip, field: Field) -> Bool {
  first = if aim == was.cell { was.route.size - 1 } else { was.route.size }
  now.route.get(first)?.cell == aim and every at in first + 1..now.route.size {
    is_jostle(field, now.route[at - 1].cell, now.route[at].cell)
  }
}

proof fn stays_displaced(field: Field, fuller: Field, sweeps: [Sweep]) {
  require has_only_filled(field, fuller)

  claim every was: Drip {
    every now: Drip {
      every aim: Cell? {
        if is_displaced(was, now, aim, field, sweeps) {
          is_displaced(was, now, aim, fuller, sweeps)
        }
      }
    }
  }
}

// Works out where the rain can get to. The puddles count, since a full one spills.
pub fn Water.forecast(edit self) {
  var settled = copy @field
  for drop in @drips {
    if not drop.is_pooled() { settled.put(drop.cell, :air) }
  }

  @is_rained_on = where_rain_lands(settled)
}

// Traces an imaginary drip down from every part of the cloud, until it joins another's track.
fn where_rain_lands(roof: Field) -> List<Bool> {
  var lands = List.filled(columns, false)
  for tie in Side.all {
    var is_tracked = List.filled(columns * rows, false)
    for column in 0..columns {
      var cell = Cell { column, row: 0 }
      while cell.is_on_grid() and not is_tracked[cell.index()] {
        is_tracked[cell.index()] = true
        cell = next_cell(roof, cell, tie) else break
      }

      if cell.row == rows { lands[cell.column] = true }
    }
  }

  lands
}
