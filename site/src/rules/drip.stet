// One drop of rain, which remembers all of its way down from the cloud.
import ./downhill { Side, is_downhill, next_cell }
import ./field { Cell, Field }
import ./flower { Flower, dye_of }
import ./ink { Ink, clear }

// A step `was_carried` if an ant moved the petal that the drip was on, or lifted one into it.
pub data Step { cell: Cell, ink: Ink, was_carried: Bool = false }

pub type Drip {
  pub readonly id: Int,
  pub readonly cell: Cell,
  pub readonly ink: Ink = clear,
  pub readonly route: List<Step>,
  pub readonly crossed: List<Flower> = [],
  pub readonly ticks_still: Int = 0,
}
  // Any drip can be followed. Its route begins as clear rain at the top of the sky, ends where it
  // is now, and goes downhill one cell at a time except where it was carried.
  claim @route.size > 0 and @route[0].cell.row == 0 and @route[0].ink == clear
  claim @route[@route.size - 1].cell == @cell
  claim every index in 1..@route.size {
    @route[index].was_carried or is_downhill(@route[index - 1].cell, @route[index].cell)
  }

pub fn Drip.new(id: Int, column: Int) -> Drip {
  cell = Cell { column, row: 0 }
  Drip { id, cell, route: [Step { cell, ink: clear }] }
}

// A drip that has stayed put for a moment is part of a puddle.
pub fn Drip.is_pooled(self) -> Bool { @ticks_still >= 6 }

// Lets one tick pass. `is_trickling` says that the drip is running down an ant, which slows it.
pub fn Drip.flow(edit self, field: Field, is_trickling: Bool) {
  claim @id == old @id
  claim @cell == old @cell or (is_downhill(old @cell, @cell) and field.is_free(@cell))

  // It takes the dye of the petal that it's on, and changes color in no other way.
  claim @ink == match field.surface_under(old @cell) {
    some(surface) => (old @ink).mixed_with(dye_of(surface.flower))
    none => old @ink
  }

  if field.surface_under(@cell) is some(surface) {
    @ink = @ink.mixed_with(dye_of(surface.flower))
    if not @crossed.has(surface.flower) { @crossed.push(surface.flower) }
  }

  // Water runs at half the speed that it falls.
  @ticks_still += 1
  is_falling = field.is_free(@cell.below()) and not is_trickling
  if not is_falling and @ticks_still % 2 == 1 { return }

  @cell = next_cell(field, @cell, if @id % 2 == 0 { Side.left } else { Side.right }) else return
  @route.push(Step { cell: @cell, ink: @ink })
  @ticks_still = 0
}

pub fn Drip.carry_to(edit self, cell: Cell) {
  claim @id == old @id and @ink == old @ink and @cell == cell

  if cell == @cell { return }
  @cell = cell
  @route.push(Step { cell, ink: @ink, was_carried: true })
}
