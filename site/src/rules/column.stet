// The six sisters in their marching order, from the back to the front. An ant's rank is her
// position in that order, and her place is where she belongs on the path.
import ./ant { Ant, Weighing, elbow_room, foremost, rearmost }
import ./drip { Drip }
import ./field { Cell, Field, Surface }
import ./figure { Stance }
import ./outfit { Outfit, is_dressed, is_history }
import ./petal { Grip, eaves_y, most_lean }
import ./point { Point, approach }
import ./scissors { Piece }

pub const sisters = 6
const step_length = 16

pub type Column { pub readonly ants: List<Ant>, pub readonly places: List<Int> }
  // Nobody is washed away. All six are there, and each has a place of her own in the picture.
  claim @ants.size == sisters and @places.size == sisters
  claim every rank in 0..sisters {
    0 <= @ants[rank].id < sisters and every other in 0..rank { @ants[other].id != @ants[rank].id }
  }
  claim every place in @places { rearmost <= place <= foremost }
  claim every rank in 1..sisters { @places[rank - 1] + elbow_room <= @places[rank] }
  // That goes for where they really stand, too, even on the way to a place or to help a sister.
  claim every ant in @ants {
    F64(rearmost) <= ant.stance.x <= F64(foremost) and ant.stance.is_in_the_picture()
  }
  // A sister who holds nothing neither wobbles nor calls for help.
  claim every ant in @ants {
    if ant.petal is none { ant.effort is :easy }
  }

pub fn Column.new() -> Column {
  places: List<Int> = [248, 396, 544, 692, 840, 988]
  ants = List.filled_by(sisters, id => Ant { id, stance: Stance { x: F64(places[id]) } })
  Column { ants, places }
}

pub fn Column.rank_of(self, id: Int) -> Int {
  @ants.find_where(ant => ant.id == id) else panic("there's no such ant")
}

// She holds it as she held the piece before, if she had one.
pub fn Column.hand(edit self, id: Int, piece: Piece) {
  rank = @rank_of(id)
  grip = @ants[rank].petal?.grip else Grip {}
  @ants[rank].hoist(piece, grip, @places[rank])
}

pub fn Column.put_down(edit self, id: Int) { @ants[@rank_of(id)].put_down() }

pub fn Column.hold(edit self, id: Int, grip: Grip) {
  if edit @ants[@rank_of(id)].petal is some(petal) { petal.hold(grip) }
}

// Brings the middle of her petal to a spot. It leans as far as it can, and then she follows it.
pub fn Column.carry_to(edit self, id: Int, spot: Point) {
  rank = @rank_of(id)
  tilt = @ants[rank].petal?.grip.tilt else return
  x = spot.x.round().to_int_clamped()
  lean = (x - @places[rank]).clamp(-most_lean, most_lean)
  @move(id, x - lean)
  @hold(id, Grip { tilt, lean, height: (eaves_y - spot.y).round().to_int_clamped() })
}

// Moves her as near to `place` as there's room for. She changes places with any sister she passes.
pub fn Column.move(edit self, id: Int, place: Int) {
  var rank = @rank_of(id)
  while rank + 1 < sisters and place >= @places[rank + 1] {
    @swap_with_next(rank)
    rank += 1
  }

  while rank > 0 and place <= @places[rank - 1] {
    rank -= 1
    @swap_with_next(rank)
  }

  low = if rank == 0 { rearmost } else { @places[rank - 1] + elbow_room }
  high = if rank == sisters - 1 { foremost } else { @places[rank + 1] - elbow_room }
  @places[rank] = place.clamp(low, high)
}

fn Column.swap_with_next(edit self, rank: Int) { @ants.swap(rank, rank + 1) }

// One step forward or back. If a sister is in the way, the two change places.
pub fn Column.step(edit self, id: Int, is_forward: Bool) {
  rank = @rank_of(id)
  before = @places[rank]
  direction = if is_forward { 1 } else { -1 }
  @move(id, before + direction * step_length)
  if @places[rank] == before and @places.get(rank + direction) is some(taken) { @move(id, taken) }
}

// How one sister has been arranged. `held` is her piece, and how she's to hold it.
pub data Station { id: Int, place: Int, held: (Frozen<Piece>, Grip)? }

// All that someone has arranged, by rank, and nothing that the rain has done.
pub type Layout { pub readonly stations: List<Station> }
  claim @stations.size == sisters
  claim every rank in 0..sisters {
    0 <= @stations[rank].id < sisters
      and every other in 0..rank { @stations[other].id != @stations[rank].id }
  }
  claim every station in @stations { rearmost <= station.place <= foremost }
  claim every rank in 1..sisters {
    @stations[rank - 1].place + elbow_room <= @stations[rank].place
  }
  claim every station in @stations {
    if station.held is some((_, grip)) { grip.is_within_reach() }
  }

pub fn Column.layout(self) -> Layout {
  claim is_arranged_as(self, result)

  Layout {
    stations: List.filled_by(sisters, rank => {
      ant = @ants[rank]
      Station { id: ant.id, place: @places[rank], held: ant.held() }
    }),
  }
}

// Each sister has that rank, place, piece and grip. Two pieces are equal if their flowers and all
// their corners are, and `identical` only adds those with a corner that isn't a number.
pub spec fn is_arranged_as(column: Column, layout: Layout) -> Bool {
  every rank, station in layout.stations {
    ant = column.ants[rank]
    ant.id == station.id and column.places[rank] == station.place and match station.held {
      some((piece, grip)) => ant.petal is some(petal)
        and petal.grip == grip
        and (petal.piece == piece or identical(petal.piece, piece))
      none => ant.petal is none
    }
  }
}

// Nobody has been dyed, rinsed or lifted off her feet.
pub spec fn is_only_rearranged(was: Column, now: Column) -> Bool {
  every ant in now.ants {
    any earlier in was.ants {
      ant.id == earlier.id
        and identical(ant.outfit, earlier.outfit)
        and identical(ant.stance, earlier.stance)
    }
  }
}

// Sends everyone back to where she was in an earlier layout, with what she was holding then.
pub fn Column.restore(edit self, earlier: Layout) {
  claim is_arranged_as(self, earlier) and is_only_rearranged(old self, self)

  ants = earlier.stations.map(station => {
    @ants[@rank_of(station.id)].sent_back(station.place, station.held)
  })

  self = Column { ants, places: earlier.stations.map(station => station.place) }
}

// The sisters march in pairs, so there's always someone to help, however many need it.
pub fn partner_of(rank: Int) -> Int {
  if rank % 2 == 0 { rank + 1 } else { rank - 1 }
}

// Lets one tick pass.
pub fn Column.march(edit self) {
  claim @places == old @places
  claim every rank, was in old @ants {
    @ants[rank].id == was.id and identical(@ants[rank].outfit, was.outfit)
  }

  // Each goes at a walk. She answers her partner's call, and otherwise makes for her own place.
  claim every rank, was in old @ants {
    now = @ants[rank]
    was.stance.x - 12.0 <= now.stance.x <= was.stance.x + 12.0
      and now.is_helping == (old @ants)[partner_of(rank)].effort.calls_for_help()
      and (now.is_helping or now.stance.x == approach(was.stance.x, F64(@places[rank]), 12.0))
  }

  // Nobody goes on helping a sister who holds nothing.
  claim every rank, ant in @ants {
    if ant.is_helping { @ants[partner_of(rank)].petal is not none }
  }

  for rank in 0..sisters {
    partner_effort = copy @ants[partner_of(rank)].effort
    @ants[rank].march(@places[rank], @places[partner_of(rank)], partner_effort)
  }
}

// `loads` has the size of each ant's puddle, by her id.
pub fn Column.weigh(edit self, loads: [Int]) {
  claim @places == old @places
  claim every rank, was in old @ants {
    weighing = Weighing { drips: loads[was.id], hoists: was.hoists }
    identical(@ants[rank], Ant { ..was, last_weighing: weighing })
  }

  for edit ant in @ants { ant.weigh(loads[ant.id]) }
}

pub fn Column.bear_in_the_rain(edit self) {
  claim @places == old @places

  // Each bears her own load, and is helped only if her partner is holding her up.
  claim every rank, was in old @ants {
    has_help = (old @ants)[partner_of(rank)].is_holding_up(was)
    identical(@ants[rank], Ant { ..was, effort: was.effort.after_tick(was.load(), has_help) })
  }

  for rank in 0..sisters {
    has_help = @ants[partner_of(rank)].is_holding_up(@ants[rank])
    @ants[rank].bear_in_the_rain(has_help)
  }
}

pub fn Column.bear_in_a_pause(edit self) {
  // A sister with a new piece is at ease, and the others go on as they were.
  claim every rank, was in old @ants {
    @ants[rank].effort == if was.has_a_new_piece() { :easy } else { was.effort }
  }

  for edit ant in @ants { ant.bear_in_a_pause() }
}

// Returns what each sister wore just after each drip that splashed her, in order, by her rank.
pub fn Column.stand_in(edit self, drips: [Drip]) -> List<List<Outfit>> {
  claim @places == old @places
  claim every rank, was in old @ants {
    identical(@ants[rank], Ant { ..was, outfit: @ants[rank].outfit })
      and is_dressed(was.outfit, @ants[rank].outfit, drips, was.stance)
  }

  claim result.size == sisters and every rank, was in old @ants {
    is_history(was.outfit, result[rank], @ants[rank].outfit, drips, was.stance)
  }

  var worn = List<List<Outfit>>()
  for edit ant in @ants { worn.push(ant.outfit.stand_in(drips, ant.stance)) }
  worn
}

pub fn Column.roof(self) -> Field {
  // All that's in it is some ant's petal, with that petal's flower.
  claim result.is_dry()
  claim every cell: Cell {
    if result.at(cell) is :petal(surface) {
      any ant in @ants {
        ant.id == surface.bearer and ant.petal?.piece.flower == surface.flower
      }
    }
  }

  // Where petals overlap, the rearmost is on top, as it is in the picture.
  var petals = Field()
  for ant in reverse @ants {
    petal = ant.petal else continue
    petals.add_petal(petal.outline(), Surface { bearer: ant.id, flower: petal.piece.flower })
  }

  petals
}
