// How the march fills the album: wishes are granted, Pip makes her trip, and the next round begins.
// It only watches the sisters, so it can't dye, rinse or shelter them.
import ./album { Album, Portrait, covers, has_kept, shows, wears }
import ./ant { Ant }
import ./column { Column, sisters }
import ./outfit { Outfit }
import ./smallest { Smallest }
import ./wish { Wish, rounds, wish_of }

// `has_sent_pip` says that she has been sent to the back since this round's sixth wish.
pub type Story { pub readonly album: Album = Album(), has_sent_pip: Bool = false }
  claim if @has_sent_pip { @album.has_granted_all() }
  claim every method except [take_in, begin_anew] { has_kept(old @album, @album) }

pub fn Story.new() -> Story { Story {} }

pub fn Story.begin_anew(edit self) { self = Story { album: @album.successor() } }

// Catches up with what's saved, if anything readable is. Returns true if that's a new album.
pub fn Story.take_in(edit self, saved: Album?) -> Bool {
  claim result == (saved is some(other) and other.edition > old @album.edition)
  claim result or covers(@album, old @album)
  claim if saved is some(other) and other.edition >= old @album.edition { covers(@album, other) }

  // Pip's trip only counts for the round that she was sent back in.
  claim @has_sent_pip == (old @has_sent_pip and not result and @album.seals == old @album.seals)

  (edition, seals) = (@album.edition, @album.seals)
  if saved is some(other) { @album.take_in(other) } else { @album.renumber() }
  is_new = saved is not none and @album.edition > edition
  if is_new or @album.seals != seals { @has_sent_pip = false }
  is_new
}

// `granted` has the ids of those whose wishes have just been granted.
pub data News { has_sealed: Bool, granted: List<Int> }

// Whether `advance` has anything to do.
pub fn Story.is_due(self, column: Column, worn: [List<Outfit>], pip: Smallest) -> Bool {
  require worn.size == sisters

  if @album.has_granted_all() { return not @has_sent_pip or pip.activity is :leading }
  for rank, ant in column.ants {
    if @album.is_waiting_for(ant.id, ant.outfit)
        or worn[rank].any(outfit => @album.is_waiting_for(ant.id, outfit)) {
      return true
    }
  }

  false
}

// Catches up with a tick. `worn` is what each sister wore in the course of it, by her rank.
pub fn Story.advance(
  edit self,
  column: Column,
  worn: [List<Outfit>],
  edit pip: Smallest,
  now_ms: Int,
) -> News {
  require worn.size == sisters

  // A wish is granted if, and only if, she has worn it. Her portrait is of the first moment she
  // did.
  claim @album.edition == old @album.edition
  claim every rank, ant in column.ants {
    has_seen(old @album, @album, ant.id, moments_of(ant, worn[rank], result.has_sealed))
  }

  // The news has just those whose wishes were granted now.
  claim every id in 0..sisters {
    result.granted.has(id)
      == (@album.has_granted(id) and (old @album).portrait(@album.seals, id) is none)
  }

  // A round ends just when Pip leads, after she has been sent back for it.
  claim result.has_sealed == (old @has_sent_pip and (old pip).activity is :leading)
  claim @album.seals == old @album.seals + if result.has_sealed { 1 } else { 0 }

  // As soon as all six are granted she's sent back, with nobody greeted. Nothing else is done to
  // her.
  claim @has_sent_pip == @album.has_granted_all()
  claim if @has_sent_pip and (result.has_sealed or not old @has_sent_pip) {
    pip.activity is :going_back
      and pip.greeted.is_empty()
      and identical(pip.outfit, (old pip).outfit)
      and identical(pip.stance, (old pip).stance)
  } else {
    identical(pip, old pip)
  }

  // So nothing is missed by only calling this when it's due.
  claim if not (old self).is_due(column, worn, old pip) { self == old self }

  has_sealed = @has_sent_pip and pip.activity is :leading
  if has_sealed {
    @has_sent_pip = false
    @album.seal()
  }

  var granted = List<Int>()
  spec before = @album
  for rank, ant in column.ants {
    // Those who have had their turn have been seen, and the others' frames are as they were.
    invariant every done in 0..rank {
      has_seen(
        before,
        @album,
        column.ants[done].id,
        moments_of(column.ants[done], worn[done], has_sealed),
      )
    }

    invariant every next in rank..sisters {
      at = @album.seals * sisters + column.ants[next].id
      @album.frames.get(at) == before.frames.get(at)
    }

    invariant if not (old self).is_due(column, worn, old pip) { @album == before }

    if watch(edit @album, ant.id, moments_of(ant, worn[rank], has_sealed), now_ms) {
      granted.push(ant.id)
    }
  }

  if @album.has_granted_all() and not @has_sent_pip {
    pip.start_afresh()
    @has_sent_pip = true
  }

  News { has_sealed, granted }
}

// What she wore before a round ended doesn't count in the next.
fn moments_of(ant: Ant, worn: [Outfit], has_sealed: Bool) -> List<Outfit> {
  if has_sealed { [ant.outfit] } else { worn + [ant.outfit] }
}

// Returns true if one of these outfits has granted her wish.
fn watch(edit album: Album, id: Int, outfits: [Outfit], now_ms: Int) -> Bool {
  proved require 0 <= id < sisters

  claim has_seen(old album, album, id, outfits)
  claim result == any outfit in outfits { (old album).is_waiting_for(id, outfit) }
  claim result == (album.has_granted(id) and not (old album).has_granted(id))
  claim album.edition == old album.edition and album.seals == old album.seals
  claim every at, frame in old album.frames {
    (result and at == album.seals * sisters + id) or album.frames[at] == frame
  }

  for outfit in outfits {
    if album.behold(id, outfit, now_ms) { return true }
  }

  false
}

// If her frame for this round was empty, it's now filled from these outfits.
spec fn has_seen(was: Album, now: Album, id: Int, outfits: [Outfit]) -> Bool {
  at = now.seals * sisters + id
  if now.seals < rounds and was.frames[at] is none {
    is_filled_from(now.frames[at], outfits, wish_of(now.seals, id))
  }
}

// It shows the first of these outfits that is her wish, or is empty if none is.
spec fn is_filled_from(frame: Portrait?, outfits: [Outfit], wish: Wish) -> Bool {
  opaque

  match frame {
    some(portrait) => any first in 0..outfits.size {
      wears(outfits[first], wish)
        and shows(portrait, outfits[first], wish)
        and every earlier in 0..first { not wears(outfits[earlier], wish) }
    }
    none => every outfit in outfits { not wears(outfit, wish) }
  }
}
