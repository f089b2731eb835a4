// The keyboard's shortcuts.
import widgets/shortcuts { Command }
import ./rehearsal

pub type Action = play | step | rewind | hold | help

pub const all: List<Command<Action>> = [
  Command { id: Action.play, label: "Play or pause", keys: "p" },
  Command { id: Action.step, label: "Step ten seconds", keys: "s" },
  Command { id: Action.rewind, label: "Go back a minute", keys: "b" },
  Command { id: Action.hold, label: "Hold or release the gate", keys: "h" },
  Command { id: Action.help, label: "How it works", keys: "?" },
]

pub var shows_help = false
var listener = shortcuts.Listener()

pub fn press(event: KeyEvent) {
  action = @listener.press(event, all) else return

  // Repeating any other key would undo what it did, or discard minute after minute of moves.
  if not event.repeat or action == :step { run(action) }
}

fn run(action: Action) {
  match action {
    :play => rehearsal.play_or_pause()
    :step => rehearsal.step_once()
    :rewind => rehearsal.rewind()
    :hold => rehearsal.hold_or_release()
    :help => open_help()
  }
}

// The sale waits while the engineer reads.
pub fn open_help() {
  rehearsal.pause()
  @shows_help = true
}

pub fn close_help() { @shows_help = false }
