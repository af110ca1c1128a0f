// Specks that a stroke through the air kicks up. They only show the viewer what the wind is doing.
import shading { Vec2 }
import ./dice { Dice }
import ./street { tick_seconds }
import ./wind { Wind }

pub const speck_life: F32 = 2.2
const specks_per_stroke = 22

pub data Speck { at: Vec2, velocity: Vec2 = Vec2.zero(), age: F32 = 0 }

pub type Dust { pub readonly specks: List<Speck> = [], dice: Dice }

pub fn Dust.new() -> Dust { Dust { dice: Dice.new(0) } }

pub fn Dust.kick_up(edit self, near: Vec2) {
  for _ in 0..specks_per_stroke {
    offset = shading.direction(@dice.between(0, 6.3)) * @dice.between(0, 9)
    @specks.push(Speck { at: near + offset })
  }
}

pub fn Dust.drift(edit self, wind: Wind) {
  for edit speck in @specks {
    speck.velocity = wind.at(speck.at)
    speck.at += speck.velocity * tick_seconds
    speck.age += tick_seconds
  }

  @specks.retain(speck => speck.age < speck_life)
}
