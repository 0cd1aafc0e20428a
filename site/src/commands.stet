// The keyboard's shortcuts, and the help that lists them.
import widgets/dialog
import widgets/shortcuts { Command }
import ./clock
import ./edits
import ./gestures
import ./steps
import ./tools { Tool }

type Shortcut = choose(Tool) | pause | pin | remove | undo | redo | help

const commands: List<Command<Shortcut>> = [
  Command { id: :choose(:hand), label: "Let go, and use the hand", keys: "escape" },
  Command { id: :choose(:rope), label: "Take a rope", keys: "r" },
  Command { id: :choose(:spring), label: "Take a spring", keys: "s" },
  Command { id: :pause, label: "Pause or play", keys: "p" },
  Command { id: :pin, label: "Pin or unpin", keys: "n" },
  Command { id: :remove, label: "Remove", keys: "delete" },
  Command { id: :undo, label: "Undo", keys: "mod+z" },
  Command { id: :redo, label: "Redo", keys: "mod+shift+z" },
  Command { id: :help, label: "Show this help", keys: "?" },
]

// The key that a Mac calls Delete is Backspace.
const all_commands =
  commands + [Command { id: Shortcut.remove, label: "Remove", keys: "backspace" }]

var listener = shortcuts.Listener()
var shows_help = false

pub fn show_help() { @shows_help = true }

pub fn hear(event: KeyEvent) {
  shortcut = @listener.press(event, all_commands) else return
  if event.repeat and shortcut is not :undo | :redo { return }
  match shortcut {
    :choose(tool) => gestures.choose_by_key(tool)
    :pause => clock.toggle_pause()
    :pin => edits.toggle_pin()
    :remove => edits.remove_selected()
    :undo => steps.go_back()
    :redo => steps.go_forward()
    :help => show_help()
  }
}

pub view Help() {
  if not @shows_help { return }
  <dialog.Dialog aria-label="How it works" on.close={@shows_help = false}>
    <h2 tabindex="-1" autofocus>"How it works"</h2>
    <p>
      "To thread a rope, click a part, lead the end round the wheels, and click another part. "
      "It catches on any wheel that runs into it, and leaves one that it no longer bends round. "
      "A rope only pulls. A spring can push too."
    </p>
    <p>
      "Drag a rope to pull it by hand. To move an end, click the rope and drag one of its knots, or "
      "press Untie on its card. Time stands still until you tie it to a part, or give up with Hand "
      "or Escape. A rope without a winch has buttons on its card that make it longer or shorter."
    </p>
    <p>
      "Where springs or ropes lie along one another, click or tap there again to select the next. "
      "A drag there still pulls a rope."
    </p>
    <p>
      "To try a piano in place of a sandbag, click the sandbag and use Change to on its card. A car, "
      "a sandbag, a piano, a ring or a winch can become any of the others, and keeps its ropes and "
      "springs. Each rope keeps its length, so a new winch starts with an empty drum."
    </p>
    <p class="muted">
      "Without a mouse, Tab goes from part to part, and the arrow keys move a pointer, faster "
      "with Shift. Enter picks up, lets go, ties or places. To reach a part's settings, pick it up "
      "and Tab on to them, and then press Escape to let go. "
      "Enter on a rope takes hold of it, and the arrows then pull. After Untie, they lead the end. "
      "Keep pressing Enter to go round springs and ropes that lie together. From a spring, Tab "
      "goes to its settings."
    </p>
    <shortcuts.Sheet commands={commands}/>
    <footer><button on.click={@shows_help = false}>"Close"</button></footer>
  </dialog.Dialog>
}
