// The rig that's on show, and the clock that moves it.
import ./rules/motion
import ./rules/scenes { Scene }
import ./rules/solver { tick }

pub var scene = Scene.three_cars
pub var rig = Scene.three_cars.rig()
pub var is_paused = false

pub fn open(chosen: Scene) {
  @scene = chosen
  @rig = chosen.rig()
}

pub fn toggle_pause() { @is_paused = not @is_paused }

task keep_time {
  var last_frame = await Window.next_frame(), seconds_owed = 0.0
  loop {
    now = await Window.next_frame()

    // A hidden tab gets no frames, so a long gap counts as a short one.
    seconds_owed += min(now - last_frame, 50.0) / 1000.0
    last_frame = now
    ticks = (seconds_owed / tick).floor().to_int_clamped()
    seconds_owed -= F64(ticks) * tick
    advance(ticks)
  }
}

fn advance(ticks: Int) {
  if @is_paused { return }
  for _ in 0..ticks { motion.step(edit @rig) }
}
