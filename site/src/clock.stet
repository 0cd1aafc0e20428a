// Runs and pauses time.
import ./bench
import ./hand
import ./lengths
import ./rules/solver { tick }
import ./saving
import ./shelf
import ./switcher { first_scene }

pub var is_paused = shelf.is_paused(first_scene)

// A scene opens with the pause that it had.
pub fn restore_pause(is_paused: Bool) { @is_paused = is_paused }

pub fn toggle_pause() {
  if @is_paused {
    // A loose part that's still on its way gets there first, or the hand would slow it down.
    while hand.is_bringing_loose_part() { advance(1) }
  } else {
    hand.note_speed()
  }

  @is_paused = not @is_paused
  hand.record_pull()
  saving.save()
}

task keep_time {
  var last_frame = await Window.next_frame(), seconds_owed = 0.0
  loop {
    now = await Window.next_frame()

    // A hidden tab gets no frames, so a long gap counts as a short one.
    seconds_owed += min(now - last_frame, 50.0) / 1000.0
    last_frame = now
    ticks = (seconds_owed / tick).floor().to_int_clamped()
    seconds_owed -= F64(ticks) * tick
    advance(ticks)
  }
}

fn advance(ticks: Int) {
  if hand.has_loose_end { return }
  if @is_paused {
    hand.move_while_paused(ticks)
  } else {
    for _ in 0..ticks {
      halts = hand.lend(holding => bench.run_tick(edit holding))
      for (id, halt) in halts { lengths.report(id, halt) }
    }
  }

  hand.count_down(ticks)
  saving.save_finished_work()
}
