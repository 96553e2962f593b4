// The keyboard's shortcuts. The keys that steer a held figure belong to the cloth itself.
import widgets/shortcuts { Command }
import ./clock
import ./hand
import ./sheets

pub type Shortcut = mirror | put_back | pause | hurry | help

pub const commands: List<Command<Shortcut>> = [
  Command { id: :mirror, label: "Mirror the pattern", keys: "m" },
  Command { id: :put_back, label: "Put the pattern back", keys: "escape" },
  Command { id: :pause, label: "Pause or resume", keys: "p" },
  Command { id: :hurry, label: "Hurry, at three times the pace", keys: "h" },
  Command { id: :help, label: "How to play", keys: "?" },
]

var listener = shortcuts.Listener()

// This is apart from `press` so that the claim about giving up a sampler needs no proof of the
// keys.
fn shortcut_for(event: KeyEvent) -> Shortcut? { @listener.press(event, commands) }

pub fn press(event: KeyEvent) {
  shortcut = shortcut_for(event) else return
  if event.repeat { return }
  match shortcut {
    :mirror => hand.mirror()
    :put_back => hand.put_back()
    :pause => clock.pause_or_resume()
    :hurry => clock.toggle_hurry()
    :help => sheets.show(:help)
  }
}

// An arrow leaves the held figure in view even if the focus is off the cloth, as it is after a
// zoom. This waits for the release, since the frame keeps to itself the presses that pan it.
pub fn release(event: KeyEvent) {
  if event.key.starts_with("Arrow") { hand.bring_into_view() }
}
