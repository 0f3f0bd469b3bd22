// The clock that drives the march, and its pause.
import ./celebrating
import ./keeping
import ./play
import ./rules/column { sisters }
import ./rules/outfit { Outfit }
import ./rules/parade { ticks_per_second }

pub var is_paused = Window.matches_media("(prefers-reduced-motion: reduce)")

pub fn toggle_pause() { @is_paused = not @is_paused }

task keep_time {
  tick_ms = 1000.0 / F64(ticks_per_second)

  // Beginning half a tick ahead keeps a frame that's slightly early from missing its tick.
  var owed_ms = tick_ms / 2.0
  var last_frame = await Window.next_frame()
  loop {
    now = await Window.next_frame()

    // A hidden tab gets no frames, so a long gap counts as a short one.
    owed_ms += min(now - last_frame, 100.0)
    last_frame = now
    began = Clock.monotonic()
    while owed_ms >= tick_ms {
      owed_ms -= tick_ms

      // It's late once this frame's ticks have taken a whole tick of real time.
      tick(Clock.monotonic() - began > 1s / ticks_per_second)
    }
  }
}

fn tick(is_late: Bool) {
  match play.march.next_tick(@is_paused, is_late) {
    :rain => attend_to_the_story(play.tick())
    :pause => {
      play.tick_in_a_pause()
      attend_to_the_story(List.filled(sisters, List<Outfit>()))
    }
    :late_undo => play.tick_for_a_late_undo()
  }
}

// `worn` is what each sister wore in the course of the tick. Another tab may have got there first,
// so this reads what's saved before it grants a wish or ends a round.
fn attend_to_the_story(worn: [List<Outfit>]) {
  if not play.story.is_due(play.march.column, worn, play.march.smallest) { return }
  if keeping.catch_up() { return }
  news = play.advance_story(worn)
  keeping.save()
  celebrating.mark(news, play.story.album)
}
