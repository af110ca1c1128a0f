// The keyboard's commands, and the dialog that explains the street.
import shading { vec2 }
import widgets/dialog
import widgets/shortcuts { Command }
import ./show { Order }
import ./stage

type Action = order(Order) | pause | help

const commands: List<Command<Action>> = [
  Command { id: :order(:nudge_grate(vec2(-8, 0))), label: "Move the grate left", keys: "left" },
  Command { id: :order(:nudge_grate(vec2(8, 0))), label: "Move it right", keys: "right" },
  Command { id: :order(:nudge_grate(vec2(0, -4))), label: "Move it up", keys: "up" },
  Command { id: :order(:nudge_grate(vec2(0, 4))), label: "Move it down", keys: "down" },
  Command { id: :order(:toggle_rival(:honeysuckle)), label: "Honeysuckle", keys: "h" },
  Command { id: :order(:toggle_rival(:jasmine)), label: "Jasmine", keys: "j" },
  Command {
    id: :order(:nudge_basket(vec2(-8, 0))),
    label: "Move the newest basket left",
    keys: "shift+left",
  },
  Command { id: :order(:nudge_basket(vec2(8, 0))), label: "Move it right", keys: "shift+right" },
  Command { id: :order(:nudge_basket(vec2(0, -8))), label: "Move it up", keys: "shift+up" },
  Command { id: :order(:nudge_basket(vec2(0, 8))), label: "Move it down", keys: "shift+down" },
  Command { id: :order(:next_grate_rhythm), label: "Give the grate its next rhythm", keys: "r" },
  Command {
    id: :order(:next_basket_rhythm),
    label: "Give the newest basket its next rhythm",
    keys: "shift+r",
  },
  Command { id: :order(:gust), label: "Send a gust through the steam", keys: "g" },
  Command { id: :order(:toggle_spotlight), label: "Follow a moth", keys: "f" },
  Command { id: :order(:hunt_again), label: "Send it to hunt again", keys: "a" },
  Command { id: :order(:new_exposure), label: "Start a new exposure", keys: "e" },
  Command { id: :pause, label: "Pause or play", keys: "p" },
  Command { id: :help, label: "Show this help", keys: "?" },
]

var listener = shortcuts.Listener()
var is_open = false

pub fn open() { @is_open = true }

pub fn hear(key: KeyEvent) {
  chosen = @listener.press(key, commands) else return
  if key.repeat and counts_once(chosen) { return }
  match chosen {
    :order(order) => stage.order(order)
    :pause => stage.toggle_pause()
    :help => open()
  }
}

// If these keys could repeat, a switch would flicker, and a moth would never get away to hunt.
fn counts_once(chosen: Action) -> Bool {
  chosen is :pause
    | :order(:hunt_again)
    | :order(:toggle_rival(_) | :toggle_spotlight | :next_grate_rhythm | :next_basket_rhythm)
}

pub view Help() {
  if @is_open {
    <dialog.Dialog aria-label="How the moths search" on.close={@is_open = false}>
      // The focus would otherwise start at the button, and scroll these words out of sight.
      <h2 tabindex="-1" autofocus>"How the moths search"</h2>
      <p>
        "A moth can't see where a smell comes from. At each whiff it surges upwind, and its track turns gold. "
        "When it loses the scent it sweeps from side to side, wider each time, until the next whiff."
      </p>
      <p>
        "Each moth learns how long the gaps between whiffs tend to be, and times its sweeps to match. "
        "The gaps are shorter near a source, so the zigzags narrow there. "
        "A moth that arrives drinks its fill, and drifts off until it's hungry again."
      </p>
      <p>
        "Each source breathes in a rhythm that you can choose. Natural is uneven, and Steady is unbroken. "
        "Pulsing is half a second of steam and then one second of none, and Slow waits for two seconds. "
        "A moth remembers the gaps in each scent separately, so the slower a source breathes, the wider its followers sweep. "
        "Each scent's chart shows the gaps that its followers expect."
      </p>
      <shortcuts.Sheet commands={commands}/>
      <footer>
        <button class="primary" on.click={@is_open = false}>"Back to the street"</button>
      </footer>
    </dialog.Dialog>
  }
}
