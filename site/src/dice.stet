// Random numbers that a seed repeats. They're cheap enough for every moth to have its own.
import shading { Vec2, mix, random, vec2 }

pub type Dice { next: u32 }

// Different seeds start far apart in the same long sequence.
pub fn Dice.new(seed: u32) -> Dice { Dice { next: seed *% 2_654_435_761 } }

pub fn Dice.between(edit self, low: F32, high: F32) -> F32 {
  @next = @next +% 1
  mix(low, high, random(@next))
}

pub fn Dice.chance(edit self, probability: F32) -> Bool { @between(0, 1) < probability }

// A point in the square from (0, 0) to (1, 1).
pub fn Dice.uv(edit self) -> Vec2 { vec2(@between(0, 1), @between(0, 1)) }
