// One drop of rain, which remembers all of its way down from the cloud.
import ./downhill { Side, is_downhill, next_cell }
import ./field { Cell, Field, rows }
import ./flower { Flower, dye_of }
import ./ink { Ink, clear }

// How a drip took a step: by itself, by a petal that held or met it, to make room for another drip,
// or down through petals that left it no way out.
pub type Motion = ran | pushed | crowded | soaked

pub data Step { cell: Cell, ink: Ink, motion: Motion = :ran }

pub type Drip {
  pub readonly id: Int,
  pub readonly cell: Cell,
  pub readonly ink: Ink = clear,
  pub readonly route: List<Step>,
  pub readonly crossed: List<Flower> = [],
  pub readonly ticks_still: Int = 0,
}
  // Any drip can be followed. Its route begins as clear rain at the top of the sky, ends where it
  // is now, and goes downhill one cell at a time except where petals moved it.
  claim @route.size > 0 and @route[0].cell.row == 0 and @route[0].ink == clear
  claim @route[@route.size - 1].cell == @cell
  claim every index in 1..@route.size {
    @route[index].motion != :ran or is_downhill(@route[index - 1].cell, @route[index].cell)
  }
  // Its color is just that of the flowers that it names, and it names each once.
  claim every flower: Flower { has_dye(@ink, flower) == @crossed.has(flower) }
  claim every later in 0..@crossed.size {
    every earlier in 0..later { @crossed[earlier] != @crossed[later] }
  }
  // Its route gains those dyes in the order that they're named, loses none, and shows no other.
  claim every step in @route {
    is_within(step.ink, @ink) and is_dyed_in_order(step.ink, @crossed)
  }
  claim every index in 1..@route.size { is_within(@route[index - 1].ink, @route[index].ink) }
  // A dye shows on the route as soon as the drip moves on, and so before it can reach an ant.
  claim @ticks_still >= 0
  claim if @ticks_still == 0 or @cell.row >= rows { @route[@route.size - 1].ink == @ink }

pub spec fn Drip.ends_in_its_color(self) -> Bool { @route.last()?.ink == @ink }

spec fn has_dye(ink: Ink, flower: Flower) -> Bool {
  match flower {
    :poppy => ink.red
    :cornflower => ink.blue
    :buttercup => ink.yellow
    :daisy => ink.white
  }
}

spec fn is_within(part: Ink, whole: Ink) -> Bool {
  every flower: Flower {
    if has_dye(part, flower) { has_dye(whole, flower) }
  }
}

spec fn is_dyed_in_order(ink: Ink, flowers: [Flower]) -> Bool {
  every at in 1..flowers.size {
    if has_dye(ink, flowers[at]) { has_dye(ink, flowers[at - 1]) }
  }
}

pub fn Drip.new(id: Int, column: Int) -> Drip {
  cell = Cell { column, row: 0 }
  Drip { id, cell, route: [Step { cell, ink: clear }] }
}

// A drip that has stayed put for a moment is part of a puddle.
pub fn Drip.is_pooled(self) -> Bool { @ticks_still >= 6 }

// Lets one tick pass. `is_trickling` says that the drip is running down an ant, which slows it.
pub fn Drip.flow(edit self, field: Field, is_trickling: Bool) {
  claim @id == old @id
  claim @cell == old @cell or (is_downhill(old @cell, @cell) and field.is_free(@cell))
  claim @cell == old @cell or any tie: Side { next_cell(field, old @cell, tie) == @cell }

  // It takes the dye of the petal that it's on, and changes color in no other way.
  claim @ink == match field.surface_under(old @cell) {
    some(surface) => (old @ink).mixed_with(dye_of(surface.flower))
    none => old @ink
  }

  // Its route and its list of flowers record just what has happened.
  claim has_flowed(old self, self)

  // It falls at once if it can, unless it's on an ant, where it waits for at most a tick.
  claim if field.is_free((old @cell).below()) and (not is_trickling or old @ticks_still % 2 == 1) {
    @cell == (old @cell).below()
  }

  claim @ticks_still == if @cell == old @cell { old @ticks_still + 1 } else { 0 }

  if field.surface_under(@cell) is some(surface) {
    @ink = @ink.mixed_with(dye_of(surface.flower))
    if not @crossed.has(surface.flower) { @crossed.push(surface.flower) }
  }

  // Water runs at half the speed that it falls.
  @ticks_still += 1
  is_falling = field.is_free(@cell.below()) and not is_trickling
  if not is_falling and @ticks_still % 2 == 1 { return }

  @cell = next_cell(field, @cell, if @id % 2 == 0 { Side.left } else { Side.right }) else return
  @route.push(Step { cell: @cell, ink: @ink })
  @ticks_still = 0
}

// It's the same drip, and has stayed put or taken one step downhill by itself.
pub spec fn has_flowed(was: Drip, now: Drip) -> Bool {
  now.id == was.id
    and was.crossed.size <= now.crossed.size
    and now.crossed[..was.crossed.size] == was.crossed
    and if now.cell == was.cell {
      now.route == was.route
    } else {
      is_downhill(was.cell, now.cell)
        and now.route == was.route + [Step { cell: now.cell, ink: now.ink }]
    }
}

pub fn Drip.move_to(edit self, cell: Cell, motion: Motion) {
  proved require motion != :ran

  claim @cell == cell and has_only_moved(old self, self)
  claim @route
    == if cell == old @cell { old @route } else { old @route + [Step { cell, ink: @ink, motion }] }

  if cell == @cell { return }
  @cell = cell
  @route.push(Step { cell, ink: @ink, motion })
}

// It's pushed to the first of these cells, and crowded through the rest.
pub fn Drip.take_course(edit self, course: [Cell]) {
  proved require course.size > 0 and every at in 1..course.size { course[at - 1] != course[at] }

  spec first = if course[0] == old @cell { old @route.size - 1 } else { old @route.size }
  claim @cell == course.last() and has_only_moved(old self, self)
  claim @route.size == first + course.size
  claim every at in first..@route.size { @route[at].cell == course[at - first] }

  @move_to(course[0], :pushed)
  for next in 1..course.size {
    invariant has_only_moved(old self, self) and @route.size == first + next
    invariant every at in first..@route.size { @route[at].cell == course[at - first] }

    @move_to(course[next], :crowded)
  }
}

// It's the same drip in the same color, and its route goes on from where it was.
pub spec fn has_only_moved(was: Drip, now: Drip) -> Bool {
  now.id == was.id
    and now.ink == was.ink
    and now.crossed == was.crossed
    and was.route.size <= now.route.size
    and now.route[..was.route.size] == was.route
}
