// The whole march: the ants, their petals and the rain, a tick at a time.
import random
import ./column { Column, sisters }
import ./drip { has_only_moved }
import ./field { Cell, cell_at, columns, has_same_petals, rows }
import ./ground { Ground }
import ./petal { Pose }
import ./scissors { Piece }
import ./smallest { Smallest }
import ./water { Water, is_scooped_from }

pub const ticks_per_second = 60

// Weighing the puddles and forecasting the rain are too slow to do at every tick.
const ticks_per_survey = 12

pub table Weather | label: Str | drips_per_second: Int {
  drizzle         | "Drizzle"  | 18
  shower          | "Shower"   | 42
  downpour        | "Downpour" | 84
}

// A petal, as the water last saw it.
data Tile { number: Int, piece: Frozen<Piece>, pose: Pose }

pub type Parade {
  pub column: Column,
  pub smallest: Smallest,
  pub weather: Weather = :shower,
  pub readonly water: Water = Water(),
  pub readonly ground: Ground = Ground(),
  pub readonly ticks: Int = 0,
  tiles: Map<Int, Tile> = Map(),
  loads: List<Int> = List.filled(sisters, 0),
  cloud: random.Rng,
}

pub fn Parade.new(seed: Int) -> Parade {
  column = Column()
  Parade { column, smallest: Smallest(column), cloud: random.new(seed) }
}

pub fn Parade.tick(edit self) {
  @ticks += 1
  @move_ants()
  @rain()
  landed = @water.flow(cell => is_on_an_ant(@column, cell))
  if @ticks % ticks_per_survey == 0 {
    @water.forecast()
    @loads = loads_in(@water)
  }

  @ground.tick(@water.is_rained_on, landed)
  @column.bear(@loads)
  @smallest.tick(@column, @ground)
  for drip in @water.drips {
    if drip.ticks_still == 0 and drip.cell.row >= rows {
      @column.meet(drip)
      @smallest.meet(drip)
    }
  }
}

// The ants go where they've been asked to, and take their petals and puddles along.
pub fn Parade.move_ants(edit self) {
  // If no petal has moved, nor has any water.
  claim if tiles_of(@column) == old @tiles {
    identical(@water, old @water) and identical(@tiles, old @tiles)
  } else {
    identical(@tiles, tiles_of(@column)) and has_same_petals(@water.field, @column.roof())
  }

  // A drip goes only where its petal takes it, and then up out of anything that's in its way.
  claim @water.drips.size == old @water.drips.size
  claim every at, was in old @water.drips {
    has_only_moved(was, @water.drips[at])
      and is_scooped_from(@water.field, @water.drips[at].cell, aim_of(was.cell, old self, self))
  }

  @column.march()
  tiles = tiles_of(@column)
  if tiles == @tiles { return }

  before = replace(edit @tiles, tiles)
  @water.move_petals(@column.roof(), (surface, spot) => {
    match (before.get(surface.bearer), tiles.get(surface.bearer)) {
      (some(was), some(now)) if was.number == now.number =>
        now.pose.to_scene(was.pose.from_scene(spot))
      else => spot
    }
  })
}

// Water keeps its place on a petal that's still being carried, and otherwise its place in the air.
spec fn aim_of(cell: Cell, before: Parade, after: Parade) -> Cell {
  if tiles_of(after.column) == before.tiles { return cell }
  surface = before.water.field.surface_under(cell) else return cell
  match (before.tiles.get(surface.bearer), after.tiles.get(surface.bearer)) {
    (some(was), some(now)) if was.number == now.number =>
      cell_at(now.pose.to_scene(was.pose.from_scene(cell.middle())))
    else => cell_at(cell.middle())
  }
}

fn tiles_of(column: Column) -> Map<Int, Tile> {
  claim every ant in column.ants {
    identical(
      result.get(ant.id),
      ant.petal.map(petal => Tile {
        number: ant.pieces_handed,
        piece: petal.piece,
        pose: petal.pose,
      }),
    )
  }

  var tiles = Map<Int, Tile>()
  for ant in column.ants {
    if ant.petal is some(petal) {
      tiles[ant.id] = Tile { number: ant.pieces_handed, piece: petal.piece, pose: petal.pose }
    }
  }

  tiles
}

fn Parade.rain(edit self) {
  rate = @weather.drips_per_second
  due = @ticks * rate / ticks_per_second - (@ticks - 1) * rate / ticks_per_second
  for _ in 0..due { @water.rain_on(@cloud.below(columns)) }
}

fn is_on_an_ant(column: Column, cell: Cell) -> Bool {
  cell.row >= rows and column.ants.any(ant => ant.stance.garment_at(cell.middle()) is not none)
}

fn loads_in(water: Water) -> List<Int> {
  var loads = List.filled(sisters, 0)
  for drip in water.drips {
    if water.bearer_of(drip) is some(id) { loads[id] += 1 }
  }

  loads
}
