// Specks that a stroke through the air kicks up. They only show the viewer what the wind is doing.
import shading { Vec2 }
import ./dice { Dice }
import ./street { tick_seconds }
import ./wind { Wind }

pub const speck_life: F32 = 2.2
const specks_per_unit: F32 = 7
const most_specks = 1500

pub data Speck { at: Vec2, velocity: Vec2 = Vec2.zero(), age: F32 = 0 }

pub type Dust { pub readonly specks: List<Speck> = [], dice: Dice }

pub fn Dust.new() -> Dust { Dust { dice: Dice.new(0) } }

pub fn Dust.kick_up(edit self, middle: Vec2, stroke: Vec2) {
  for _ in 0..(stroke.length() * specks_per_unit).to_int_clamped(0, most_specks) {
    offset = shading.direction(@dice.between(0, 6.3)) * @dice.between(0, 8)
    @specks.push(Speck { at: middle + stroke * @dice.between(-0.5, 0.5) + offset })
  }

  @specks.remove_range(0, max(@specks.size - most_specks, 0))
}

pub fn Dust.drift(edit self, wind: Wind) {
  for edit speck in @specks {
    speck.velocity = wind.at(speck.at)
    speck.at += speck.velocity * tick_seconds
    speck.age += tick_seconds
  }

  @specks.retain(speck => speck.age < speck_life)
}
