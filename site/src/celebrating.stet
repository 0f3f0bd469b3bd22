// Making a fuss when a wish is granted or a round ends. It's only for show.
import ./narrator
import ./rules/album { Album }
import ./rules/ant { names }
import ./rules/story { News }
import ./rules/wish { wish_of }
import ./words { listed }

// The ids of those who are celebrating.
pub var cheering: List<Int> = []

action cheer(id: Int) {
  restart if running for id

  if not @cheering.has(id) { @cheering.push(id) }
  await sleep(5s)
  @cheering.retain(other => other != id)
}

pub live is_finale = finale.running

action finale() {
  restart if running

  await sleep(20s)
}

// Everyone who's celebrating is named, so a wish doesn't talk over one from a moment before.
pub fn mark(news: News, album: Album) {
  if news.has_sealed { calm_down() }
  if news.has_sealed and album.is_finished() {
    narrator.hush()
    return finale()
  }

  for id in news.granted { cheer(id) }
  if news.has_sealed or not news.granted.is_empty() {
    narrator.announce(words_for(news.has_sealed, @cheering, album))
  }
}

pub fn calm_down() {
  cheer.stop()
  finale.stop()
  @cheering = []
}

fn words_for(has_sealed: Bool, ids: [Int], album: Album) -> Text {
  seal = if has_sealed { "Pip leads, and page {album.seals} is sealed! " } else { "" }
  wishes = match ids {
    [] => "Her sisters have six new wishes."
    [id] => "{names[id]}’s wish for {wish_of(album.seals, id).words()} is granted!"
    else => "Wishes are granted for {listed(ids.sorted().map(id => names[id]))}!"
  }

  seal + wishes + if album.has_granted_all() { " Now make a roof for Pip." } else { "" }
}
