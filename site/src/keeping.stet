// The album that's saved in the browser, which all tabs share. Each tab also has its own copy, in
// play.stet, so that it loses nothing if this one is overwritten or can't be saved. A storage.slot
// wouldn't do, since it stops hearing other tabs once a save has failed.
import json
import storage
import ./play
import ./rules/album { Album }

const key = "album"

// Whether the latest save was refused.
pub var has_failed = false

// This stays true for the visit, even once a readable album has been saved.
pub var was_unreadable = false

fn newest() -> Album? {
  found = json.try_decode<Album>(try Storage.get(:local, key))
  if found is none { @was_unreadable = true }
  found
}

pub fn save() {
  album = play.story.album
  @has_failed = newest() != album and not Storage.set(:local, key, json.encode(album))
}

// Takes in what other tabs have saved. Returns true if one has begun a new album.
pub fn catch_up() -> Bool {
  is_new = play.take_in(newest())
  if is_new { play.start_over() }
  is_new
}

// It first catches up, so that the new album comes after any that another tab has begun.
pub fn begin_anew() {
  _ = catch_up()
  play.empty_the_album()
  save()
  play.start_over()
}

// Saving at once finds out whether the browser will.
task open_the_album {
  _ = play.take_in(newest())
  if not @was_unreadable { save() }
}

task try_saving_again {
  run while @has_failed

  loop {
    await sleep(5s)
    _ = catch_up()
    save()
  }
}

live other_tabs = storage.watch(key, on.outside_change: hear_other_tab())

// A tab that's frozen, or is in the browser's history, isn't told of saves.
task look_again_on_return {
  loop {
    await Window.wait_for(["visibilitychange", "pageshow"])
    hear_other_tab()
  }
}

// Two tabs may save at the same moment, so whichever lost puts its portraits back.
fn hear_other_tab() {
  _ = catch_up()
  if newest() is not none { save() }
}
