// All the water between the cloud and the ground, and the petals that are in its way.
import ./downhill { Side, next_cell }
import ./drip { Drip }
import ./field { Cell, Field, Surface, cell_at, columns, ground_row, rows }
import ./point { Point }

pub type Water {
  field: Field = Field(),
  pub readonly drips: List<Drip> = [],
  pub readonly fallen: Int = 0,

  // For each column, whether rain gets to the ground there, as of the latest forecast.
  pub readonly is_rained_on: List<Bool> = List.filled(columns, true),
}

pub fn Water.new() -> Water { Water {} }

pub fn Water.rain_on(edit self, column: Int) {
  raindrop = Drip(@fallen, column)
  if not @field.is_free(raindrop.cell) { return }
  @field.put(raindrop.cell, :water)
  @drips.push(raindrop)
  @fallen += 1
}

// Lets one tick pass, and returns the drips that reached the ground.
pub fn Water.flow(edit self, is_on_an_ant: fn(Cell) -> Bool) -> List<Drip> {
  // No drip appears from nowhere, and none vanishes before it lands.
  claim @drips.size + result.size == old @drips.size
  claim every landed in result { landed.cell.row >= ground_row }

  for edit drop in @drips {
    // Most of a deep puddle has nowhere to go, and is left in peace.
    if drop.is_pooled() and @field.hems_in(drop.cell) { continue }
    from = copy drop.cell
    drop.flow(@field, is_on_an_ant(from))
    if drop.cell != from {
      @field.put(from, :air)
      @field.put(drop.cell, :water)
    }
  }

  on_the_ground = @drips.filter(drop => drop.cell.row >= ground_row)
  @drips.retain(drop => drop.cell.row < ground_row)
  on_the_ground
}

// The ant whose petal has this drip in a puddle.
pub fn Water.bearer_of(self, drop: Drip) -> Int? {
  if drop.is_pooled() { @field.surface_under(drop.cell)?.bearer } else { none }
}

// Puts the petals in new places. `carried` says where a spot on one of them has gone, and the water
// there goes with it. Any drip whose cell is now taken is scooped up on top.
pub fn Water.move_petals(edit self, take petals: Field, carried: fn(Surface, Point) -> Point) {
  claim @drips.size == old @drips.size

  before = replace(edit @field, petals)
  for edit drop in @drips {
    var cell = drop.cell
    if before.surface_under(cell) is some(surface) {
      cell = cell_at(carried(surface, cell.middle()))
    }

    while not @field.is_free(cell) { cell = cell.above() }
    drop.carry_to(cell)
    @field.put(cell, :water)
  }
}

// Works out where the rain can get to. The puddles count, since a full one spills.
pub fn Water.forecast(edit self) {
  var settled = copy @field
  for drop in @drips {
    if not drop.is_pooled() { settled.put(drop.cell, :air) }
  }

  @is_rained_on = where_rain_lands(settled)
}

// Follows an imaginary drip down from every part of the cloud, until it joins another's track.
fn where_rain_lands(roof: Field) -> List<Bool> {
  var lands = List.filled(columns, false)
  for tie in Side.all {
    var is_tracked = List.filled(columns * rows, false)
    for column in 0..columns {
      var cell = Cell { column, row: 0 }
      while cell.is_on_grid() and not is_tracked[cell.index()] {
        is_tracked[cell.index()] = true
        cell = next_cell(roof, cell, tie) else break
      }

      if cell.row == rows { lands[cell.column] = true }
    }
  }

  lands
}
