// The dialog that explains the street, and lists the keys.
import widgets/dialog
import widgets/shortcuts
import ./keyboard

var is_open = false

pub fn open() { @is_open = true }

pub view Help() {
  if @is_open {
    <dialog.Dialog aria-label="How the moths search" on.close={@is_open = false}>
      // The focus would otherwise start at the button, and scroll these words out of sight.
      <h2 tabindex="-1" autofocus>"How the moths search"</h2>
      <p>
        "A moth can't see where a smell comes from. At each whiff it surges upwind, and its track turns gold. "
        "When it loses the scent it sweeps from side to side, wider each time, until the next whiff."
      </p>
      <p>
        "Each moth learns how long the gaps between whiffs tend to be, and times its sweeps to match. "
        "The gaps are shorter near a source, so the zigzags narrow there. "
        "A moth that arrives drinks its fill, and drifts off until it's hungry again."
      </p>
      <p>
        "Each source breathes in a rhythm that you can choose. Natural is uneven, and Steady is unbroken. "
        "Pulsing is half a second of steam and then one second of none, and Slow waits for two seconds. "
        "A moth remembers the gaps in each scent separately, so the slower a source breathes, the wider its followers sweep. "
        "Each scent's chart shows the gaps that its followers expect."
      </p>
      <shortcuts.Sheet commands={keyboard.commands}/>
      <footer>
        <button class="primary" on.click={@is_open = false}>"Back to the street"</button>
      </footer>
    </dialog.Dialog>
  }
}
