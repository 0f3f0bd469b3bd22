// The album: a portrait for each wish that's been granted, and a seal for each round that's ended.
// It's the only record of either, so it also says which round this is.
import json { Json }
import ./column { sisters }
import ./flower { Flower }
import ./outfit { Blot, Outfit }
import ./wish { Wish, rounds, wish_of }

// `flowers` are those that the last drip to dye the garment of her wish had crossed, in order.
pub data Portrait { blots: List<Blot>, flowers: List<Flower>, taken_ms: Int }
Portrait is Json

// `frames` has a place for each sister in round 1, by her id, and then likewise for later rounds.
// `edition` goes up whenever a new album is begun, so that an old copy can't bring anything back.
pub type Album {
  pub readonly edition: Int,
  pub readonly seals: Int,
  pub readonly frames: List<Portrait?>,
}
  claim 0 <= @seals <= rounds and @frames.size == rounds * sisters
  // A sealed page is full, and the pages of rounds that are still to come are empty.
  claim every at, frame in @frames {
    if frame is none { at >= @seals * sisters } else { at < (@seals + 1) * sisters }
  }
  // In every portrait she's wearing her wish.
  claim every at, frame in @frames {
    if frame is some(portrait) { wish_of(at / sisters, at % sisters).is_worn(portrait.blots) }
  }
  // It can be drawn, since each of its blots has a patch to itself.
  claim every frame in @frames {
    if frame is some(portrait) {
      every later, blot in portrait.blots {
        0 <= blot.patch < blot.garment.patches and blot.strength > 0 and every earlier in 0..later {
          portrait.blots[earlier].garment != blot.garment
            or portrait.blots[earlier].patch != blot.patch
        }
      }
    }
  }
  claim every method except [take_in] { has_kept(old self, self) }

// Saved text that breaks one of those claims can't be read.
pub Album is Json { is_saved = true }

// No seal has gone, and no portrait has gone or changed.
pub spec fn has_kept(was: Album, now: Album) -> Bool {
  now.seals >= was.seals
    and every at, frame in was.frames { frame is none or now.frames.get(at) == some(frame) }
}

pub fn Album.new() -> Album {
  claim result.seals == 0 and every frame in result.frames { frame is none }

  Album { edition: 0, seals: 0, frames: List.filled(rounds * sisters, none) }
}

pub fn Album.successor(self) -> Album {
  claim result.edition > @edition and result.seals == 0
  claim every frame in result.frames { frame is none }

  Album { ..Album(), edition: @edition + 1 }
}

pub fn Album.is_finished(self) -> Bool { @seals == rounds }

// Her wish in the current round.
pub fn Album.wish(self, id: Int) -> Wish? {
  if @is_finished() { none } else { wish_of(@seals, id) }
}

pub fn Album.portrait(self, round: Int, id: Int) -> read Portrait? {
  require 0 <= round < rounds and 0 <= id < sisters

  @frames[round * sisters + id]
}

// Whether her wish in the current round has been granted.
pub fn Album.has_granted(self, id: Int) -> Bool {
  not @is_finished() and @portrait(@seals, id) is not none
}

pub fn Album.has_granted_all(self) -> Bool {
  claim result
    == (@seals < rounds and every id in 0..sisters { @frames[@seals * sisters + id] is not none })

  for id in 0..sisters {
    if not @has_granted(id) { return false }
  }

  true
}

// Whether this outfit is what she's still wishing for.
pub fn Album.is_waiting_for(self, id: Int, outfit: Outfit) -> Bool {
  wish = @wish(id) else return false
  not @has_granted(id) and wish.is_worn(outfit.blots())
}

// Returns true if it has granted her wish.
pub fn Album.behold(edit self, id: Int, outfit: Outfit, now_ms: Int) -> Bool {
  require 0 <= id < sisters

  // It's granted if, and only if, her frame is empty and she's wearing her wish of this round.
  spec at = old @seals * sisters + id
  claim result
    == (old @seals < rounds and (old @frames)[at] is none and wears(outfit, wish_of(@seals, id)))
  claim if result {
    @frames[at] is some(portrait) and shows(portrait, outfit, wish_of(@seals, id))
  }

  claim @seals == old @seals
    and every other, frame in old @frames { (result and other == at) or @frames[other] == frame }

  if not @is_waiting_for(id, outfit) { return false }
  garment = wish_of(@seals, id).garment
  newest =
    outfit.stains.last_where(stain => stain.garment == garment) else panic("she's wearing it")
  @frames[@seals * sisters + id] = Portrait {
    blots: outfit.blots(),
    flowers: newest.drip.crossed,
    taken_ms: now_ms,
  }

  true
}

// Every stripe or spot of that garment is exactly that color.
pub spec fn wears(outfit: Outfit, wish: Wish) -> Bool {
  every patch in 0..wish.garment.patches {
    any stain in outfit.stains {
      stain.garment == wish.garment and stain.patch == patch and stain.drip.ink.hue() == wish.hue
    }
  }
}

// It has each of her stains and no others, and the flowers of the newest on that garment.
pub spec fn shows(portrait: Portrait, outfit: Outfit, wish: Wish) -> Bool {
  portrait.blots.size == outfit.stains.size
    and (every at, stain in outfit.stains {
      portrait.blots[at] == Blot {
        garment: stain.garment,
        patch: stain.patch,
        hue: stain.drip.ink.hue(),
        strength: stain.strength,
      }
    })
    and outfit.stains.last_where(stain => stain.garment == wish.garment)?.drip.crossed
      == portrait.flowers
}

pub fn Album.seal(edit self) {
  proved require @has_granted_all()

  claim @seals == old @seals + 1 and @frames == old @frames

  @seals += 1
}

// Brings in what another copy has.
pub fn Album.take_in(edit self, other: Album) {
  claim if other.edition > old @edition { self == other }
  claim if other.edition < old @edition { self == old self }

  // Copies of one album lose nothing of each other's, and nothing is made up.
  claim if other.edition == old @edition {
    @edition == other.edition
      and covers(self, old self)
      and covers(self, other)
      and (@seals == old @seals or @seals == other.seals)
      and every at, frame in @frames { frame == (old @frames)[at] or frame == other.frames[at] }
  }

  if other.edition < @edition { return }
  if other.edition > @edition {
    self = other
    return
  }

  @frames = List.filled_by(@frames.size, at => first_of(other.frames[at], @frames[at]))
  @seals = max(@seals, other.seals)
}

// A tie goes to `one`, so that two tabs settle on the portrait that's been saved.
fn first_of(one: Portrait?, other: Portrait?) -> Portrait? {
  match (one, other) {
    (some(a), some(b)) => if b.taken_ms < a.taken_ms { other } else { one }
    (none, _) => other
    (_, none) => one
  }
}

// It has every seal of the part's, and for each of its portraits that one or one that's no later.
pub spec fn covers(whole: Album, part: Album) -> Bool {
  whole.seals >= part.seals and every at, frame in part.frames {
    if frame is some(portrait) {
      whole.frames[at] is some(kept) and kept.taken_ms <= portrait.taken_ms
    }
  }
}

// If what was saved has gone, a tab that opens now will count from 0. This one has to as well, or
// that tab's portraits would be taken for an old album's.
pub fn Album.renumber(edit self) {
  claim identical(self, Album { ..old self, edition: 0 })

  @edition = 0
}
