// The ways that a source can breathe.
import ./street { ticks_per_second }

// A breath of Pulsing or Slow lasts this long.
pub const breath_ticks = ticks_per_second / 2

// `rest_ticks` is how long it gives off nothing after each breath.
pub table Rhythm | label: Str | rest_ticks: Size {
  natural        | "Natural"  | 0
  steady         | "Steady"   | 0
  pulsing        | "Pulsing"  | ticks_per_second
  slow           | "Slow"     | 2 * ticks_per_second
}

pub table next(rhythm: Rhythm) -> Rhythm {
  :natural => :steady
  :steady  => :pulsing
  :pulsing => :slow
  :slow    => :natural
}
