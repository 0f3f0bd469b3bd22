// Whatever someone does, in any order and at any speed, the march keeps its rules.
import ./column { sisters }
import ./field { rows }
import ./flower { Flower }
import ./helpers { piece_of }
import ./parade { Parade }
import ./petal { Grip }
import ./point { Point }

type Deed =
  | hand(Flower, [(i8, i8); 5])
  | hold(tilt: i16, lean: i8, height: u8)
  | move(u8)
  | put_down

fn perform(edit march: Parade, id: Int, deed: Deed) {
  match deed {
    :hand(flower, corners) => {
      march.column.hand(id, piece_of(flower, corners.map(((x, y)) => Point(F64(x), F64(y)) * 0.61)))
    }
    :hold(tilt, lean, height) => march.column.hold(id, Grip { tilt, lean, height })
    :move(place) => march.column.move(id, Int(place) * 5)
    :put_down => march.column.put_down(id)
  }
}

test "moving petals never traps a drip inside one, or puts two in a cell" (deeds: [(u8, Deed); 5]) {
  set_time_limit(240s)
  var march = Parade(1)
  march.weather = :downpour
  trough = [Point(-90.0, -30.0), Point(0.0, 20.0), Point(90.0, -30.0), Point(0.0, 30.0)]
  for id in 0..sisters { march.column.hand(id, piece_of(:poppy, trough)) }
  for _ in 0..90 { march.tick() }

  for (who, deed) in deeds {
    perform(edit march, Int(who) % sisters, deed)
    for _ in 0..5 { march.tick() }

    cells = march.water.drips.map(drip => drip.cell).filter(cell => 0 <= cell.row < rows)
    expect Set.of(cells).size == cells.size
    for outline in march.column.ants.filter_map(ant => ant.petal?.outline()) {
      expect not cells.any(cell => outline.contains(cell.middle()))
    }
  }
}
