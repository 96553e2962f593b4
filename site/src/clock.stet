// The game's clock, which turns the browser's frames into ticks, and the controls for its pace.
import ./cheering
import ./giving_up
import ./rules/game { ticks_a_second }
import ./session

const tick_ms = 1000.0 / F64(ticks_a_second)

const hurried_pace = 3.0

// A hidden tab gets no frames, and the game doesn't try to catch up afterward.
const longest_frame_ms = 500.0

pub var is_hurried = false

// Animations go by this clock, which stops while the game is paused.
pub var seconds = 0.0

pub action pause_or_resume() {
  skip if running

  if session.is_apart and session.newest_save() is some(other) {
    await giving_up.offer_to_keep(other)
  } else {
    session.toggle_pause()
  }
}

pub fn toggle_hurry() { @is_hurried = not @is_hurried }

task keep_time {
  run while not session.is_paused

  var last_frame = await Window.next_frame(), owed_ms = 0.0
  loop {
    now = await Window.next_frame()
    elapsed_ms = min(now - last_frame, longest_frame_ms)
    last_frame = now
    @seconds += elapsed_ms / 1000.0
    cheering.drop_expired()
    owed_ms += if @is_hurried { elapsed_ms * hurried_pace } else { elapsed_ms }
    while owed_ms >= tick_ms {
      owed_ms -= tick_ms
      session.tick()
    }
  }
}
