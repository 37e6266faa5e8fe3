// The keyboard shortcuts. Space and the arrows are left to the buttons and the line.
import widgets/shortcuts { Command, Listener }
import ./state/clock
import ./state/session
import ./settings { Speed }

pub type Shortcut = toggle_clock | empty | longer | undo | speed(Speed) | help

pub const commands: List<Command<Shortcut>> = [
  Command { id: :toggle_clock, label: "Start or pause", keys: "p" },
  Command { id: :empty, label: "Empty now", keys: "e" },
  Command { id: :longer, label: "2 min longer", keys: "l" },
  Command { id: :undo, label: "Undo", keys: "u" },
  Command { id: :speed(:normal), label: "Normal speed", keys: "1" },
  Command { id: :speed(:fast), label: "Fast", keys: "2" },
  Command { id: :speed(:fastest), label: "Fastest", keys: "3" },
  Command { id: :help, label: "How it works", keys: "?" },
]

var listener = Listener()

pub fn press(event: KeyEvent) {
  // A key that's held down would otherwise empty each new load as it began, or undo the whole day.
  if event.repeat { return }

  shortcut = @listener.press(event, commands) else return
  match shortcut {
    :toggle_clock => clock.toggle()
    :empty => session.empty_press()
    :longer => session.squeeze_longer()
    :undo => session.undo()
    :speed(speed) => session.set_speed(speed)
    :help => session.open_prompt(:help)
  }
}
