// The whole march: the ants, their petals and the rain, a tick at a time.
import random
import ./column { Column, partner_of, sisters }
import ./drip { Drip }
import ./field { Cell, columns, ground_row, has_same_petals, rows }
import ./ground { Ground }
import ./outfit { Outfit, is_dressed, is_history }
import ./petal { Pose }
import ./scissors { Piece }
import ./smallest { Smallest, has_greeted_truly, has_kept_dry }
import ./sweep { Sweep, push_of }
import ./water { Water, has_run, is_displaced, runs_alike }

pub const ticks_per_second = 60

// Weighing the puddles and forecasting the rain are too slow to do at every tick.
const ticks_per_survey = 12

pub table Weather | label: Str | drips_per_second: Int {
  drizzle         | "Drizzle"  | 18
  shower          | "Shower"   | 42
  downpour        | "Downpour" | 84
}

// A petal, as the water last saw it. `hoists` is its bearer's, so it differs for each new piece.
data Tile { hoists: Int, piece: Frozen<Piece>, pose: Pose }

pub type Parade {
  pub column: Column,
  pub smallest: Smallest,
  pub weather: Weather = :shower,
  pub readonly water: Water = Water(),
  pub readonly ground: Ground = Ground(),
  pub readonly ticks: Int = 0,
  tiles: Map<Int, Tile> = Map(),
  cloud: random.Rng,
}

pub fn Parade.new(seed: Int) -> Parade {
  column = Column()
  Parade { column, smallest: Smallest(column), cloud: random.new(seed) }
}

// There are three kinds of tick, and each has a function below.
pub type Tick = rain | pause | late_undo

// `is_late` says that the computer isn't keeping up with the clock.
pub fn Parade.next_tick(self, is_paused: Bool, is_late: Bool) -> Tick {
  if is_late and @column.ants.any(ant => ant.is_hurrying) { return :late_undo }
  if is_paused { :pause } else { :rain }
}

// A tick in the rain. Returns what each sister wore just after each drip that splashed her, by her
// rank.
pub fn Parade.tick(edit self) -> ignorable List<List<Outfit>> {
  // The ants move their petals, and after that the water only runs downhill.
  claim has_rained_and_run((old self).with_ants_moved().water, @water.drips)

  // Everyone is dyed and rinsed by the drips that you can see, where she stands, and by nothing
  // else.
  claim every rank, ant in @column.ants {
    is_dressed((old @column).ants[rank].outfit, ant.outfit, @water.drips, ant.stance)
  }

  claim result.size == sisters and every rank, ant in @column.ants {
    is_history((old @column).ants[rank].outfit, result[rank], ant.outfit, @water.drips, ant.stance)
  }

  claim is_dressed(old @smallest.outfit, @smallest.outfit, @water.drips, @smallest.stance)

  // The rain moves nobody. Each sister is where she walked to.
  claim every rank, walked in (old self).with_ants_moved().column.ants {
    @column.ants[rank].id == walked.id and identical(@column.ants[rank].stance, walked.stance)
  }

  // Pip goes by this tick's ground, and by where her sisters are now.
  claim has_kept_dry(old @smallest, @smallest, @column, @ground)
  claim has_greeted_truly(old @smallest, @smallest, @column)
  claim every column in 0..columns {
    if @ground.is_dry(column) { @water.is_rained_on.get(column) == false }
  }

  @move_ants()
  @ticks += 1
  landed = @pour()
  if @ticks % ticks_per_survey == 0 {
    @water.forecast()
    @column.weigh(loads_in(@water))
  }

  @ground.tick(@water.is_rained_on, landed)
  @column.bear_in_the_rain()
  @smallest.tick(@column, @ground)
  @smallest.stand_in(@water.drips)
  @column.stand_in(@water.drips)
}

// The rain hangs in the air, but the ants still go where they're put.
pub fn Parade.tick_in_a_pause(edit self) {
  // A sister helps just if her partner had called for help, and still has the piece that was heavy.
  claim every rank, ant in @column.ants {
    partner = (old @column).ants[partner_of(rank)]
    ant.is_helping
      == (partner.effort.calls_for_help()
        and partner.petal is not none
        and not partner.has_a_new_piece())
  }

  // Nothing happens to the water but what moving the ants does.
  claim any eased: Parade {
    identical(eased.water, old @water)
      and identical(eased.tiles, old @tiles)
      and identical(self, eased.with_ants_moved())
  }

  @column.bear_in_a_pause()
  @move_ants()
}

// If the computer can't keep up with an Undo, the rain falls behind before the sisters do. Unlike a
// pause, this leaves their loads alone, so a slow computer sends no helper home.
pub fn Parade.tick_for_a_late_undo(edit self) {
  claim identical(self, (old self).with_ants_moved())

  @move_ants()
}

fn Parade.with_ants_moved(self) -> Parade {
  var moved = copy self
  moved.move_ants()
  moved
}

// Each drip has run on by at most a step, or landed. The only others are new, at the top of the
// sky.
spec fn has_rained_and_run(before: Water, after: [Drip]) -> Bool {
  (every was in before.drips {
    was.cell.row >= ground_row - 1 or any now in after { has_run(before.field, was, now) }
  })
    and every now in after {
      (now.id >= before.fallen and now.cell.row <= 1 and now.route.size <= 2)
        or any was in before.drips { has_run(before.field, was, now) }
    }
}

// This is part of every kind of tick. The ants go where they've been asked to, and take their
// petals and puddles along.
pub fn Parade.move_ants(edit self) {
  // If no petal has moved, nor has any water.
  claim if tiles_of(@column) == old @tiles {
    identical(@water, old @water) and identical(@tiles, old @tiles)
  } else {
    identical(@tiles, tiles_of(@column)) and has_same_petals(@water.field, @column.roof())
  }

  // Otherwise each drip is pushed as the petals have moved, and then crowded, or else soaks down.
  claim @water.drips.size == old @water.drips.size
  claim if tiles_of(@column) != old @tiles {
    sweeps = sweeps_between(old @tiles, @tiles)
    every at, was in old @water.drips {
      aim = push_of(was.cell, old @water.field, @column.roof(), sweeps).to
      is_displaced(was, @water.drips[at], aim, @water.field, sweeps)
    }
  }

  @column.march()
  tiles = tiles_of(@column)
  if tiles == @tiles { return }

  @water.move_petals(@column.roof(), sweeps_between(@tiles, tiles))
  @tiles = tiles
}

fn sweeps_between(before: Map<Int, Tile>, after: Map<Int, Tile>) -> List<Sweep> {
  // Every petal has one, and no piece is taken for the one that it has replaced.
  claim every id, _ in after {
    any sweep in result { sweep.bearer == id }
  }

  claim every sweep in result {
    sweep.is_new == (before.get(sweep.bearer)?.hoists != after.get(sweep.bearer)?.hoists)
  }

  after.map((id, now) => {
    was = if before.get(id) is some(tile) and tile.hoists == now.hoists {
      some(tile.pose)
    } else {
      none
    }

    Sweep(id, now.piece.shape, was, now.pose)
  })
}

fn tiles_of(column: Column) -> Map<Int, Tile> {
  claim every ant in column.ants {
    identical(
      result.get(ant.id),
      ant.petal.map(petal => Tile { hoists: ant.hoists, piece: petal.piece, pose: petal.pose }),
    )
  }

  var tiles = Map<Int, Tile>()
  for ant in column.ants {
    if ant.petal is some(petal) {
      tiles[ant.id] = Tile { hoists: ant.hoists, piece: petal.piece, pose: petal.pose }
    }
  }

  tiles
}

// Returns the drips that reached the ground.
fn Parade.pour(edit self) -> List<Drip> {
  claim identical(self, Parade { ..old self, water: @water, cloud: @cloud })
  claim has_rained_and_run(old @water, @water.drips)

  @rain()
  proof runs_alike(@water.field, old @water.field)
  @water.flow(cell => is_on_an_ant(@column, cell))
}

fn Parade.rain(edit self) {
  claim identical(self, Parade { ..old self, water: @water, cloud: @cloud })
  claim has_same_petals(@water.field, old @water.field)
  claim @water.drips.size >= old @water.drips.size and @water.fallen >= old @water.fallen
  claim every at, now in @water.drips {
    if at < old @water.drips.size {
      now == (old @water.drips)[at]
    } else {
      now.id >= old @water.fallen and now.route.size == 1
    }
  }

  rate = @weather.drips_per_second
  due = @ticks * rate / ticks_per_second - (@ticks - 1) * rate / ticks_per_second
  for _ in 0..due { @water.rain_on(@cloud.below(columns)) }
}

fn is_on_an_ant(column: Column, cell: Cell) -> Bool {
  cell.row >= rows and column.ants.any(ant => ant.stance.garment_at(cell.middle()) is not none)
}

fn loads_in(water: Water) -> List<Int> {
  claim result.size == sisters
  claim every id, load in result {
    load == water.drips.count(drip => water.bearer_of(drip) == id)
  }

  var loads = List.filled(sisters, 0)
  for drip in water.drips {
    if water.bearer_of(drip) is some(id) { loads[id] += 1 }
  }

  loads
}
