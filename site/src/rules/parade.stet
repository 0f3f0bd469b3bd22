// The whole march: the ants, their petals and the rain, a tick at a time.
import random
import ./column { Column, sisters }
import ./field { Cell, columns, rows }
import ./ground { Ground }
import ./petal { Pose }
import ./scissors { Piece }
import ./smallest { Smallest }
import ./water { Water }

pub const ticks_per_second = 60

// Weighing the puddles and forecasting the rain are too slow to do at every tick.
const ticks_per_survey = 12

pub table Weather | label: Str | drips_per_second: Int {
  drizzle         | "Drizzle"  | 18
  shower          | "Shower"   | 42
  downpour        | "Downpour" | 84
}

// A petal, as the water last saw it.
data Tile { piece: Frozen<Piece>, pose: Pose }

pub type Parade {
  pub column: Column,
  pub smallest: Smallest,
  pub weather: Weather = :shower,
  pub readonly water: Water = Water(),
  pub readonly ground: Ground = Ground(),
  pub readonly ticks: Int = 0,
  tiles: Map<Int, Tile> = Map(),
  loads: List<Int> = List.filled(sisters, 0),
  cloud: random.Rng,
}

pub fn Parade.new(seed: Int) -> Parade {
  column = Column()
  Parade { column, smallest: Smallest(column), cloud: random.new(seed) }
}

pub fn Parade.tick(edit self) {
  @ticks += 1
  @move_ants()
  @rain()
  landed = @water.flow(cell => is_on_an_ant(@column, cell))
  if @ticks % ticks_per_survey == 0 {
    @water.forecast()
    @loads = loads_in(@water)
  }

  @ground.tick(@water.is_rained_on, landed)
  @column.bear(@loads)
  @smallest.tick(@column, @ground)
  for drip in @water.drips {
    if drip.ticks_still == 0 and drip.cell.row >= rows {
      @column.meet(drip)
      @smallest.meet(drip)
    }
  }
}

// The ants go where they've been asked to, and take their petals and puddles along.
pub fn Parade.move_ants(edit self) {
  @column.march()
  tiles = tiles_of(@column)
  if tiles == @tiles { return }

  before = replace(edit @tiles, tiles)
  @water.move_petals(@column.roof(), (surface, spot) => {
    match (before.get(surface.bearer), tiles.get(surface.bearer)) {
      (some(was), some(now)) if was.piece == now.piece =>
        now.pose.to_scene(was.pose.from_scene(spot))
      else => spot
    }
  })
}

fn tiles_of(column: Column) -> Map<Int, Tile> {
  var tiles = Map<Int, Tile>()
  for ant in column.ants {
    if ant.petal is some(petal) {
      tiles[ant.id] = Tile { piece: petal.piece, pose: petal.pose }
    }
  }

  tiles
}

fn Parade.rain(edit self) {
  rate = @weather.drips_per_second
  due = @ticks * rate / ticks_per_second - (@ticks - 1) * rate / ticks_per_second
  for _ in 0..due { @water.rain_on(@cloud.below(columns)) }
}

fn is_on_an_ant(column: Column, cell: Cell) -> Bool {
  cell.row >= rows and column.ants.any(ant => ant.stance.garment_at(cell.middle()) is not none)
}

fn loads_in(water: Water) -> List<Int> {
  var loads = List.filled(sisters, 0)
  for drip in water.drips {
    if water.bearer_of(drip) is some(id) { loads[id] += 1 }
  }

  loads
}
