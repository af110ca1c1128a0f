// The steam from one source. It's a bundle of strands, each a chain of puffs that the wind carries.
// Unless the source is steady, the strands come in lengths, and the eddies tease those apart into
// wisps. The moths smell the same puffs that the viewer sees.
import shading { Vec2, noise, random, sin, smoothstep, vec2 }
import ./scent { Scent }
import ./source { Source }
import ./street { tick_seconds }
import ./wind { Wind }

pub const strand_count = 12
pub const puff_life: F32 = 14

// `velocity` is how it moved in the last tick, and `thickness` is how thick it was when it was new.
// `stray` is its own slow drift across the wind, which makes the plume fan out. One that `is_clear`
// left between breaths. It has no steam in it, and only keeps its strand's place.
pub data Puff { at: Vec2, velocity: Vec2, stray: Vec2, age: F32, thickness: F32, is_clear: Bool }

// The puffs are in rows, from the oldest, and each row has one for each strand.
pub type Plume { pub readonly scent: Scent, pub readonly puffs: List<Puff> = [] }

pub fn Plume.new(scent: Scent) -> Plume { Plume { scent } }

// How much of the scent a puff has, from 0 to 1. New steam is unbroken, and the gaps between
// breaths only open as it cools, so they're longer the further it has gone.
pub fn Puff.strength(self) -> F32 {
  if @is_clear { return 0 }
  thinnest = min(@age * 0.11, 0.42)
  smoothstep(thinnest - 0.05, thinnest + 0.2, @thickness)
    * smoothstep(puff_life, puff_life * 0.4, @age)
}

pub fn Plume.drift(edit self, wind: Wind) {
  for edit puff in @puffs {
    // Steam is hot at first, and rises faster than the air around it.
    puff.velocity = wind.at(puff.at) + puff.stray - vec2(0, 4 * smoothstep(1.2, 0, puff.age))
    puff.at += puff.velocity * tick_seconds
    puff.age += tick_seconds
  }

  if @puffs.first() is some(oldest) and oldest.age > puff_life {
    @puffs.remove_range(0, strand_count)
  }
}

// Adds a row of puffs across the mouth of the source.
pub fn Plume.breathe(edit self, from: Source, wind: Wind, time: F32) {
  // Steam that's in the air is left as it was, and there's no new steam while the source rests.
  claim @puffs.size == old @puffs.size + strand_count
  claim every k, puff in @puffs {
    if k < old @puffs.size {
      identical(puff, (old @puffs)[k])
    } else {
      puff.is_clear == from.is_resting()
    }
  }

  crosswind = wind.breeze.normalize_or_zero().perpendicular()
  seed = F32(Int(@scent)) * 40
  for strand in 0..strand_count {
    side = F32(strand) / F32(strand_count - 1) * 2 - 1
    pulse = noise(vec2(time * 2, seed + side * 1.5))
    waver = noise(vec2(time * 1.1, seed + side * 2.2 + 9)) - 0.5
    puff = Puff {
      at: from.at + vec2(side * 2.6, 0),
      stray: crosswind * (side * 1.5 + waver * 2.2),
      velocity: Vec2.zero(),
      age: 0,
      thickness: if from.rhythm == :natural { pulse * smoothstep(0.1, 0.6, from.age) } else { 1 },
      is_clear: from.is_resting(),
    }

    if from.rhythm.rest_ticks == 0 or puff.is_clear {
      @puffs.push(puff)
    } else {
      @puffs.push(puff.in_wisp(from, side, crosswind, pulse))
    }
  }
}

// A breath that was as wide at its ends as in its middle would fan out into a stripe. So it's thin
// and narrow at each end, its head outruns its tail, and it curls, a different way each time.
fn Puff.in_wisp(self, from: Source, side: F32, crosswind: Vec2, pulse: F32) -> Puff {
  along = from.breath_progress() * 2 - 1
  swell = 1 - along * along
  curl = sin(along * 2.6 + random(from.rhythm_ticks - from.beat() + Int(from.scent)) * 6.3)
  ahead = pulse - 0.5 - along * 0.55 - side * side * 0.6
  Puff {
    ..self,
    at: from.at.mix(@at, 0.35 + swell * 0.65),
    stray: @stray * (0.3 + swell * 0.7)
      + crosswind * (curl * 0.8)
      - crosswind.perpendicular() * ahead,
    thickness: swell * (0.7 + pulse * 0.6) * (1 - side * side * 0.35),
  }
}
