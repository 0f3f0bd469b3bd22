// The march as someone first finds it, with half a roof to show the idea: a poppy pours onto a
// cornflower, which pours onto the next ant's head.
import ./parade { Parade, ticks_per_second }
import ./petal { Grip }
import ./scissors { snip }
import ./smallest { Smallest }

pub fn parade(seed: Int) -> Parade {
  var march = Parade(seed)
  march.column.hand(0, snip(:buttercup, :roof))
  march.column.hold(0, Grip { tilt: -14, lean: -16, height: 64 })
  march.column.move(0, 236)
  march.column.hand(1, snip(:poppy, :roof))
  march.column.hold(1, Grip { tilt: 8, lean: -4, height: 160 })
  march.column.hand(2, snip(:cornflower, :gutter))
  march.column.hold(2, Grip { tilt: 20, lean: 24, height: 60 })
  march.column.move(3, 652)

  // It has already been raining for a little while, but Pip is only just setting out.
  for _ in 0..6 * ticks_per_second { march.tick() }
  march.smallest = Smallest(march.column)
  march
}
