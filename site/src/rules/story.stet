// How the march fills the album: wishes are granted, Pip makes her trip, and the next round begins.
// It only watches the sisters, so it can't dye, rinse or shelter them.
import ./album { Album, has_kept, shows, wears }
import ./column { Column, sisters }
import ./outfit { Outfit }
import ./smallest { Smallest }
import ./wish { rounds, wish_of }

// `has_sent_pip` says that she has been sent to the back since this round's sixth wish.
pub type Story { pub readonly album: Album = Album(), has_sent_pip: Bool = false }
  claim if @has_sent_pip { @album.has_granted_all() }
  claim every method { has_kept(old @album, @album) }

pub fn Story.new() -> Story { Story {} }

// `granted` has the ids of those whose wishes have just been granted.
pub data News { has_sealed: Bool, granted: List<Int> }

// Whether `follow` has anything to do.
pub fn Story.is_due(self, column: Column, worn: [List<Outfit>], pip: Smallest) -> Bool {
  require worn.size == sisters

  if @album.has_granted_all() { return not @has_sent_pip or pip.activity is :leading }
  for rank, ant in column.ants {
    if @album.is_waiting_for(ant.id, ant.outfit)
        or worn[rank].any(outfit => @album.is_waiting_for(ant.id, outfit)) {
      return true
    }
  }

  false
}

// Catches up with a tick. `worn` is what each sister wore in the course of it, by her rank.
pub fn Story.follow(
  edit self,
  column: Column,
  worn: [List<Outfit>],
  edit pip: Smallest,
  now_ms: Int,
) -> News {
  require worn.size == sisters

  // What she wore before the round ended doesn't count in the next.
  has_sealed = @has_sent_pip and pip.activity is :leading
  if has_sealed {
    @has_sent_pip = false
    @album.seal()
  }

  var granted = List<Int>()
  for rank, ant in column.ants {
    moments = if has_sealed { List.filled(1, ant.outfit) } else { worn[rank] + [ant.outfit] }
    first = moments.first_where(outfit => @album.is_waiting_for(ant.id, outfit)) else continue
    if @album.behold(ant.id, first, now_ms) { granted.push(ant.id) }
  }

  if @album.has_granted_all() and not @has_sent_pip {
    pip.start_afresh()
    @has_sent_pip = true
  }

  News { has_sealed, granted }
}
