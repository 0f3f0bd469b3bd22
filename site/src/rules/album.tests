import ./helpers { dressed_for, drip_across, splash_on, with_granted }

const clover = 3
const bea = 4

test "only her own wish in the current round counts" {
  for granted in [0, 6, 12] {
    for round in 0..rounds {
      for owner in 0..sisters {
        outfit = dressed_for(wish_of(round, owner))
        for wearer in 0..sisters {
          var album = with_granted(granted)
          expect album.behold(wearer, outfit, 0) == (round == granted / 6 and wearer == owner)
        }
      }
    }
  }
}

test "a portrait has every stain, and the flowers of the last drip to dye the garment" {
  var album = with_granted(6), outfit = Outfit()
  splash_on(edit outfit, :stockings, drip_across([:poppy, :cornflower]), 9)
  splash_on(edit outfit, :stockings, drip_across([:cornflower, :poppy]), 1)
  splash_on(edit outfit, :cap, drip_across([:buttercup]), 2)
  splash_on(edit outfit, :cap, drip_across([]), 3)
  expect album.behold(0, outfit, 7)
  expect album.portrait(1, 0) == Portrait {
    blots: [
      Blot { garment: :stockings, patch: 0, hue: :purple, strength: 120 },
      Blot { garment: :stockings, patch: 1, hue: :purple, strength: 120 },
      Blot { garment: :stockings, patch: 2, hue: :purple, strength: 120 },
      Blot { garment: :stockings, patch: 3, hue: :purple, strength: 40 },
      Blot { garment: :cap, patch: 0, hue: :yellow, strength: 37 },
    ],
    flowers: [:cornflower, :poppy],
    taken_ms: 7,
  }
}

test "a granted wish isn't granted again, or taken back when she's rinsed" {
  var album = Album(), outfit = dressed_for(wish_of(0, clover))
  expect not album.behold(bea, outfit, 1) and album.behold(clover, outfit, 1)
  first = copy album
  splash_on(edit outfit, :cap, drip_across([:poppy]), 1)
  expect not album.behold(clover, outfit, 2) and not album.behold(clover, Outfit(), 3)
  expect album == first and album.has_granted(clover)
}

test "after three seals nobody has a wish" {
  var album = with_granted(18)
  expect album.is_finished() and album.wish(0) is none and not album.has_granted_all()
  expect not album.behold(0, dressed_for(wish_of(each(0, 2), 0)), 0)
}
