// The keyboard's controls for leveling a stretch.
import widgets/shortcuts { Command }
import ./journey

type Move = tip(Int) | release

// Enter and Space are left to whichever button has the focus.
const commands: List<Command<Move>> = [
  Command { id: :tip(-1), label: "Tip left 0.1°", keys: "left" },
  Command { id: :tip(1), label: "Tip right 0.1°", keys: "right" },
  Command { id: :tip(-10), label: "Tip left 1.0°", keys: "shift+left" },
  Command { id: :tip(10), label: "Tip right 1.0°", keys: "shift+right" },
  Command { id: :release, label: "Release the wagon", keys: "r" },
]

var listener = shortcuts.Listener()

pub fn press(event: KeyEvent) {
  move = @listener.press(event, commands) else return
  match move {
    :tip(tenths) => journey.tip(tenths)
    :release => journey.release()
  }
}

pub view KeyHints() {
  <p class="hint keys">
    <span><shortcuts.KeyCaps keys="left"/><shortcuts.KeyCaps keys="right"/>" tip"</span>
    <span><kbd>"Shift"</kbd>" bigger steps"</span>
    <span><shortcuts.KeyCaps keys="r"/>" release"</span>
  </p>
}
