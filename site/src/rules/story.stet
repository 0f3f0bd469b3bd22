// How the march fills the album: wishes are granted, Pip makes her trip, and the next round begins.
// It only watches the sisters, so it can't dye, rinse or shelter them.
import ./album { Album, covers, has_kept, shows, wears }
import ./column { Column, sisters }
import ./outfit { Outfit }
import ./smallest { Smallest }
import ./wish { rounds, wish_of }

// `has_sent_pip` says that she has been sent to the back since this round's sixth wish.
pub type Story { pub readonly album: Album = Album(), has_sent_pip: Bool = false }
  claim if @has_sent_pip { @album.has_granted_all() }
  claim every method except [take_in, begin_anew] { has_kept(old @album, @album) }

pub fn Story.new() -> Story { Story {} }

pub fn Story.begin_anew(edit self) { self = Story { album: @album.successor() } }

// Catches up with what's saved, if anything readable is. Returns true if that's a new album.
pub fn Story.take_in(edit self, saved: Album?) -> Bool {
  claim result == (saved is some(other) and other.edition > old @album.edition)
  claim result or covers(@album, old @album)

  // Pip's trip only counts for the round that she was sent back in.
  claim @has_sent_pip == (old @has_sent_pip and not result and @album.seals == old @album.seals)

  (edition, seals) = (@album.edition, @album.seals)
  if saved is some(other) { @album.take_in(other) } else { @album.renumber() }
  is_new = saved is not none and @album.edition > edition
  if is_new or @album.seals != seals { @has_sent_pip = false }
  is_new
}

// `granted` has the ids of those whose wishes have just been granted.
pub data News { has_sealed: Bool, granted: List<Int> }

// Whether `follow` has anything to do.
pub fn Story.is_due(self, column: Column, worn: [List<Outfit>], pip: Smallest) -> Bool {
  require worn.size == sisters

  if @album.has_granted_all() { return not @has_sent_pip or pip.activity is :leading }
  for rank, ant in column.ants {
    if @album.is_waiting_for(ant.id, ant.outfit)
        or worn[rank].any(outfit => @album.is_waiting_for(ant.id, outfit)) {
      return true
    }
  }

  false
}

// Catches up with a tick. `worn` is what each sister wore in the course of it, by her rank.
pub fn Story.follow(
  edit self,
  column: Column,
  worn: [List<Outfit>],
  edit pip: Smallest,
  now_ms: Int,
) -> News {
  require worn.size == sisters

  // What she wore before the round ended doesn't count in the next.
  has_sealed = @has_sent_pip and pip.activity is :leading
  if has_sealed {
    @has_sent_pip = false
    @album.seal()
  }

  var granted = List<Int>()
  for rank, ant in column.ants {
    moments = if has_sealed { List.filled(1, ant.outfit) } else { worn[rank] + [ant.outfit] }
    first = moments.first_where(outfit => @album.is_waiting_for(ant.id, outfit)) else continue
    if @album.behold(ant.id, first, now_ms) { granted.push(ant.id) }
  }

  if @album.has_granted_all() and not @has_sent_pip {
    pip.start_afresh()
    @has_sent_pip = true
  }

  News { has_sealed, granted }
}
