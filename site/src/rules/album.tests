import ./helpers { dressed_for, drip_across, splash_on, with_granted }

const clover = 3
const bea = 4

test "only her own wish in the current round counts" {
  for granted in [0, 6, 12] {
    for round in 0..rounds {
      for owner in 0..sisters {
        outfit = dressed_for(wish_of(round, owner))
        for wearer in 0..sisters {
          var album = with_granted(granted)
          expect album.behold(wearer, outfit, 0) == (round == granted / 6 and wearer == owner)
        }
      }
    }
  }
}

test "a portrait has every stain, and the flowers of the last drip to dye the garment" {
  var album = with_granted(6), outfit = Outfit()
  splash_on(edit outfit, :stockings, drip_across([:poppy, :cornflower]), 9)
  splash_on(edit outfit, :stockings, drip_across([:cornflower, :poppy]), 1)
  splash_on(edit outfit, :cap, drip_across([:buttercup]), 2)
  splash_on(edit outfit, :cap, drip_across([]), 3)
  expect album.behold(0, outfit, 7)
  expect album.portrait(1, 0) == Portrait {
    blots: [
      Blot { garment: :stockings, patch: 0, hue: :purple, strength: 120 },
      Blot { garment: :stockings, patch: 1, hue: :purple, strength: 120 },
      Blot { garment: :stockings, patch: 2, hue: :purple, strength: 120 },
      Blot { garment: :stockings, patch: 3, hue: :purple, strength: 40 },
      Blot { garment: :cap, patch: 0, hue: :yellow, strength: 37 },
    ],
    flowers: [:cornflower, :poppy],
    taken_ms: 7,
  }
}

test "a granted wish isn't granted again, or taken back when she's rinsed" {
  var album = Album(), outfit = dressed_for(wish_of(0, clover))
  expect not album.behold(bea, outfit, 1) and album.behold(clover, outfit, 1)
  first = copy album
  splash_on(edit outfit, :cap, drip_across([:poppy]), 1)
  expect not album.behold(clover, outfit, 2) and not album.behold(clover, Outfit(), 3)
  expect album == first and album.has_granted(clover)
}

test "after three seals nobody has a wish" {
  var album = with_granted(18)
  expect album.is_finished() and album.wish(0) is none and not album.has_granted_all()
  expect not album.behold(0, dressed_for(wish_of(each(0, 2), 0)), 0)
}

test "the earlier of two portraits stays, and a tie goes to the copy that's taken in" {
  (plain, red) = (dressed_for(wish_of(0, clover)), drip_across([:poppy]))
  var capped = copy plain
  splash_on(edit capped, :cap, red, 1)
  var mine = Album(), theirs = Album()
  (their_time, blots) = each((4, 5), (5, 5), (6, 4))
  expect mine.behold(clover, plain, 5) and theirs.behold(clover, capped, their_time)
  mine.take_in(theirs)
  expect mine.portrait(0, clover)?.blots.size == blots
}

test "an old copy brings nothing back into a new album" {
  full = with_granted(8)
  var fresh = full.successor(), stale = copy full
  fresh.take_in(full)
  stale.take_in(fresh)
  expect fresh == full.successor() and stale == fresh
}

const outfits = List.filled_by(sisters, id => dressed_for(wish_of(0, id)))

type Move = grant(u8) | load | save

test "tabs that read and write in any order end up with the first portrait of every wish" (
  moves: List<(u8, Move)>,
) {
  var tabs = List.filled(3, Album()), saved = Album(), firsts = Map<Int, Int>()
  for time, (which, move) in moves {
    edit tab = tabs[Int(which) % 3]
    match move {
      :grant(who) => {
        id = Int(who) % sisters
        _ = tab.behold(id, outfits[id], time)
        _ = firsts.get_or_insert(id, time)
      }
      :load => tab.take_in(saved)
      :save => saved = tab
    }
  }

  // Each hears of the last write, and writes back what that lacked.
  for at in [0, 1, 2, 0, 1] {
    tabs[at].take_in(saved)
    saved = tabs[at]
  }

  for tab in tabs {
    for id in 0..sisters { expect tab.portrait(0, id)?.taken_ms == firsts.get(id) }
  }
}
