// The album that's saved in the browser, which all tabs share. Each tab also has its own copy, in
// play.stet, so that it loses nothing if this one is overwritten or can't be saved. A storage.slot
// wouldn't do, since it stops hearing other tabs once a save has failed.
import json
import storage
import ./play
import ./rules/album { Album }

const key = "album"

live other_tabs = storage.watch(key, on.outside_change: play.hear_other_tab())

// A tab that's frozen, or is in the browser's history, isn't told of saves.
task look_again_on_return {
  loop {
    await Window.wait_for(["visibilitychange", "pageshow"])
    play.hear_other_tab()
  }
}

// Whether the latest save was refused.
pub var has_failed = false

// This stays true for the visit, even once a readable album has been saved.
pub var was_unreadable = false

pub fn newest() -> Album? {
  found = json.try_decode<Album>(try Storage.get(:local, key))
  if found is none { @was_unreadable = true }
  found
}

pub fn save(album: Album) {
  @has_failed = newest() != album and not Storage.set(:local, key, json.encode(album))
}
