// Every wish can be granted with the ready-made pieces, in a shower.
import ./column { sisters }
import ./flower { Flower }
import ./helpers { with_granted }
import ./parade { Parade, ticks_per_second }
import ./petal { Grip }
import ./scissors { Pattern, snip }

// For each wish in turn, the rank that its sister takes, and the pieces that are held. Each of
// those has its bearer's rank, what she's handed, and its tilt, height and lean.
const recipes: List<(Int, List<(Int, Flower, Pattern, Int, Int, Int)>)> = [
  (3, [(1, :poppy, :gutter, 34, 30, 52)]),
  (2, [(1, :cornflower, :gutter, 30, 30, 40)]),
  (2, [(1, :buttercup, :gutter, 20, 30, 8)]),
  (3, [(1, :poppy, :gutter, 10, 30, 60)]),
  (2, [(1, :cornflower, :gutter, 40, 30, 44)]),
  (2, [(4, :buttercup, :gutter, -10, 30, -60)]),
  (3, [(1, :poppy, :gutter, 30, 80, 60), (2, :cornflower, :gutter, 30, 30, 0)]),
  (3, [(1, :cornflower, :gutter, 18, 80, 60), (2, :buttercup, :gutter, 38, 30, 24)]),
  (4, [(1, :poppy, :gutter, 18, 100, 56), (2, :daisy, :gutter, 12, 30, 40)]),
  (4, [(4, :poppy, :gutter, -16, 100, -60), (3, :buttercup, :gutter, 10, 30, 0)]),
  (4, [(4, :daisy, :gutter, -18, 100, -40), (3, :cornflower, :gutter, 18, 30, -4)]),
  (2, [(4, :buttercup, :gutter, -18, 90, -60), (3, :daisy, :gutter, -34, 30, -24)]),
  (
    1,
    [
      (1, :buttercup, :gutter, 4, 180, 40), (2, :cornflower, :gutter, -12, 90, 28),
      (3, :daisy, :roof, 32, 30, -28),
    ],
  ),
  (
    4,
    [
      (4, :daisy, :gutter, -12, 150, -44), (3, :cornflower, :gutter, 34, 80, -32),
      (2, :poppy, :gutter, -16, 30, 16),
    ],
  ),
  (
    4,
    [
      (4, :buttercup, :gutter, -22, 170, -44), (3, :poppy, :gutter, 26, 90, -16),
      (2, :cornflower, :gutter, -30, 30, 28),
    ],
  ),
  (
    4,
    [
      (1, :buttercup, :gutter, 40, 150, 52), (2, :daisy, :gutter, 26, 90, 40),
      (3, :poppy, :gutter, 18, 30, -8),
    ],
  ),
  (
    1,
    [
      (4, :buttercup, :gutter, -6, 130, -60), (3, :cornflower, :gutter, -26, 90, -44),
      (2, :poppy, :gutter, -4, 20, 36),
    ],
  ),
  (
    0,
    [
      (4, :cornflower, :gutter, -20, 180, -60), (3, :buttercup, :gutter, -30, 130, -28),
      (2, :poppy, :gutter, -20, 100, 32), (1, :daisy, :gutter, -26, 30, 60),
    ],
  ),
]

test "every wish can be granted with the ready-made pieces" {
  set_time_limit(240s)
  at = each(0..18)
  (id, (her_rank, pieces)) = (at % sisters, recipes[at])
  var album = with_granted(at), march = Parade(5)

  // They close up, and none passes another as she does so.
  march.column.move(id, march.column.places[her_rank])
  for rank in [2, 1, 0, 3, 4, 5] {
    march.column.move(march.column.ants[rank].id, 300 + 104 * rank)
  }

  for (rank, flower, pattern, tilt, height, lean) in pieces {
    bearer = march.column.ants[rank].id
    march.column.hand(bearer, snip(flower, pattern))
    march.column.hold(bearer, Grip { tilt, height, lean })
  }

  for _ in 0..30 * ticks_per_second {
    march.tick()
    if album.behold(id, march.column.ants[her_rank].outfit, 0) { break }
  }

  expect album.has_granted(id)
}
