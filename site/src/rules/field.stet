// The air above the ants, as a grid of cells that are each the size of one drip.
import ./flower { Flower }
import ./point { Point }
import ./shape { Shape }
import ./stencil { Stencil }

pub const cell_size = 4.0
pub const columns = 300

// The grid ends just above the ants' feelers. Below that there's only open air.
pub const rows = 78
pub const ground_row = 112

pub data Cell { column: Int, row: Int }

pub fn Cell.above(self) -> Cell { Cell { column: @column, row: @row - 1 } }
pub fn Cell.below(self) -> Cell { Cell { column: @column, row: @row + 1 } }
pub fn Cell.beside(self, across: Int) -> Cell { Cell { column: @column + across, row: @row } }

pub fn Cell.middle(self) -> Point { Point(F64(@column) + 0.5, F64(@row) + 0.5) * cell_size }

// The column that an x is in, or the row that a y is in.
pub fn line_at(position: F64) -> Int { (position / cell_size).floor().to_int_clamped() }
pub fn cell_at(spot: Point) -> Cell { Cell { column: line_at(spot.x), row: line_at(spot.y) } }

// A petal, as the water knows it. `bearer` is the id of the ant who carries it.
pub data Surface { bearer: Int, flower: Flower }
pub type Content = air | water | petal(Surface)

pub type Field { contents: List<Content> }
  claim @contents.size == columns * rows

pub fn Field.new() -> Field { Field { contents: List.filled(columns * rows, Content.air) } }

pub fn Cell.is_on_grid(self) -> Bool { 0 <= @column < columns and 0 <= @row < rows }
pub fn Cell.is_in_the_picture(self) -> Bool { 0 <= @column < columns and 0 <= @row }

// The grid is kept row by row. So the cells beside this one are 1 away, and those above and below
// it are `columns` away.
pub fn Cell.index(self) -> Int { @row * columns + @column }
pub fn cell_of(index: Size) -> Cell { Cell { column: index % columns, row: index / columns } }

pub fn Field.at(self, cell: Cell) -> Content {
  if cell.is_on_grid() { @contents[cell.index()] } else { :air }
}

// A loop over many cells is several times quicker if it goes by their indexes. In a browser, `at`
// needs a new Cell for each look, and checks each against all four edges of the grid.
pub fn Field.at_index(self, index: Size) -> Content {
  claim result == @at(cell_of(index))

  if index < columns * rows { @contents[index] } else { :air }
}

pub fn Field.is_free(self, cell: Cell) -> Bool { @at(cell) is :air }

pub spec fn Field.is_dry(self) -> Bool {
  every cell: Cell { @at(cell) is not :water }
}

// Whether a drip here has no room below or to either side. Every drip in a puddle asks this in
// every tick, so for speed it checks the edges once and then goes by the index (see `at_index`).
pub fn Field.hems_in(self, cell: Cell) -> Bool {
  claim result
    == not (@is_free(cell.below()) or @is_free(cell.beside(-1)) or @is_free(cell.beside(1)))

  // All is air beyond the grid, so a drip at its side or its bottom always has room.
  if not (0 < cell.column < columns - 1 and 0 <= cell.row < rows - 1) { return false }
  index = cell.index()
  @contents[index + columns] is not :air
    and @contents[index - 1] is not :air
    and @contents[index + 1] is not :air
}

pub fn Field.has_water_beside(self, cell: Cell) -> Bool {
  [cell.below(), cell.beside(-1), cell.beside(1), cell.above()].any(next => @at(next) is :water)
}

pub fn Field.put(edit self, cell: Cell, content: Content) {
  claim every other: Cell {
    @at(other) == if other == cell and cell.is_on_grid() { content } else { (old self).at(other) }
  }

  if cell.is_on_grid() { @contents[cell.index()] = content }
}

// Fills the cells inside the shape, and also those along its outline, so that even a sliver is
// watertight.
pub fn Field.add_petal(edit self, shape: Shape, surface: Surface) {
  claim has_only_gained(old self, self, surface)

  (bounds, stencil) = (shape.bounds(), Stencil(shape))
  for row in line_at(bounds.top)..=line_at(bounds.bottom) {
    for span in stencil.crossings((F64(row) + 0.5) * cell_size).chunks(2) {
      for column in line_at(span[0])..=line_at(span[1]) {
        @put(Cell { column, row }, :petal(surface))
      }
    }
  }

  for ring in shape.rings {
    for index, from in ring { @add_line(from, ring[(index + 1) % ring.size], surface) }
  }
}

spec fn has_only_gained(was: Field, now: Field, surface: Surface) -> Bool {
  every cell: Cell {
    now.at(cell) == was.at(cell) or now.at(cell) == :petal(surface)
  }
}

fn Field.add_line(edit self, from: Point, to: Point, surface: Surface) {
  claim has_only_gained(old self, self, surface)

  steps = from.distance_to(to).ceil().to_int_clamped()
  for step in 0..steps {
    @put(cell_at(from + (to - from) * (F64(step) / F64(steps))), :petal(surface))
  }
}

// The petal that holds up whatever is in this cell, either directly or through a puddle.
pub fn Field.surface_under(self, cell: Cell) -> Surface? {
  // The first thing below that isn't water settles it.
  claim any under: Cell {
    has_only_water_between(self, cell, under) and match result {
      some(surface) => @at(under) == :petal(surface)
      none => @is_free(under)
    }
  }

  if not cell.below().is_on_grid() { return none }

  // For each drip this goes down through all the water under it, so for speed it goes by the index
  // (see `at_index`).
  var row = cell.row + 1
  while row < rows and @contents[row * columns + cell.column] is :water { row += 1 }

  if @at(Cell { ..cell, row }) is :petal(surface) { surface } else { none }
}

spec fn has_only_water_between(field: Field, cell: Cell, under: Cell) -> Bool {
  under.column == cell.column
    and under.row > cell.row
    and every row in cell.row + 1..under.row { field.at(Cell { ..cell, row }) is :water }
}

pub spec fn has_same_petals(one: Field, other: Field) -> Bool {
  every index, content in one.contents {
    if content is :petal(_) or other.contents[index] is :petal(_) {
      content == other.contents[index]
    }
  }
}

// The only change is that some air has become water.
pub spec fn has_only_filled(was: Field, now: Field) -> Bool {
  every index, content in was.contents {
    now.contents[index] == content or (content is :air and now.contents[index] is :water)
  }
}

// This is the first petal that's straight below the cell, whatever water there is.
pub spec fn Field.has_below(self, cell: Cell, surface: Surface) -> Bool {
  any under: Cell {
    has_no_petal_between(self, cell, under) and @at(under) == :petal(surface)
  }
}

spec fn has_no_petal_between(field: Field, cell: Cell, under: Cell) -> Bool {
  under.column == cell.column
    and under.row > cell.row
    and every row in cell.row + 1..under.row { field.at(Cell { ..cell, row }) is not :petal(_) }
}

pub proof fn supports_are_below(field: Field, petals: Field, cell: Cell) {
  require has_same_petals(field, petals)

  claim if field.surface_under(cell) is some(surface) { petals.has_below(cell, surface) }
}
