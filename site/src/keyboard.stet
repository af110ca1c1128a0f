// What each key does.
import shading { vec2 }
import widgets/shortcuts { Command }
import ./help
import ./scent { Scent }
import ./show { Order }
import ./stage

pub type Action = order(Order) | toggle_rival(Scent) | pause | help

pub const commands: List<Command<Action>> = [
  Command { id: :order(:nudge_grate(vec2(-8, 0))), label: "Move the grate left", keys: "left" },
  Command { id: :order(:nudge_grate(vec2(8, 0))), label: "Move it right", keys: "right" },
  Command { id: :order(:nudge_grate(vec2(0, -4))), label: "Move it up", keys: "up" },
  Command { id: :order(:nudge_grate(vec2(0, 4))), label: "Move it down", keys: "down" },
  Command { id: :toggle_rival(:honeysuckle), label: "Honeysuckle", keys: "h" },
  Command { id: :toggle_rival(:jasmine), label: "Jasmine", keys: "j" },
  Command {
    id: :order(:nudge_basket(vec2(-8, 0))),
    label: "Move the newest basket left",
    keys: "shift+left",
  },
  Command { id: :order(:nudge_basket(vec2(8, 0))), label: "Move it right", keys: "shift+right" },
  Command { id: :order(:nudge_basket(vec2(0, -8))), label: "Move it up", keys: "shift+up" },
  Command { id: :order(:nudge_basket(vec2(0, 8))), label: "Move it down", keys: "shift+down" },
  Command { id: :order(:next_grate_rhythm), label: "Give the grate its next rhythm", keys: "r" },
  Command {
    id: :order(:next_basket_rhythm),
    label: "Give the newest basket its next rhythm",
    keys: "shift+r",
  },
  Command { id: :order(:gust), label: "Send a gust through the steam", keys: "g" },
  Command { id: :order(:toggle_spotlight), label: "Follow a moth", keys: "f" },
  Command { id: :order(:hunt_again), label: "Send it to hunt again", keys: "a" },
  Command { id: :order(:new_exposure), label: "Start a new exposure", keys: "e" },
  Command { id: :pause, label: "Pause or play", keys: "p" },
  Command { id: :help, label: "Show this help", keys: "?" },
]

var listener = shortcuts.Listener()

pub fn hear(key: KeyEvent) {
  chosen = @listener.press(key, commands) else return
  if key.repeat and counts_once(chosen) { return }
  match chosen {
    :order(order) => stage.order(order)
    :toggle_rival(rival) => stage.toggle_rival(rival)
    :pause => stage.toggle_pause()
    :help => help.open()
  }
}

// If these keys could repeat, a switch would flicker, and a moth would never get away to hunt.
fn counts_once(chosen: Action) -> Bool {
  chosen is :pause
    | :toggle_rival(_)
    | :order(:hunt_again | :toggle_spotlight | :next_grate_rhythm | :next_basket_rhythm)
}
