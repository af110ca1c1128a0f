// The things that give off a scent. Violet's is a grate in the road, and each of its rivals' is a
// basket of flowers that hangs in the air. arrangement.stet decides where they may be.
import shading { Vec2 }
import ./rhythm { Rhythm, breath_ticks }
import ./scent { Scent }
import ./street { tick_seconds }

// A moth that's this near can drink.
pub const reach: F32 = 4.4

// `home` is where the viewer last put it. It glides toward `goal`, which is its home unless the
// window has no room for it there. `age` is in seconds, and is only good for fading in, since it
// stops growing after some days. `rhythm_ticks` counts the ticks since its rhythm was chosen.
pub data Source {
  scent: Scent,
  at: Vec2,
  goal: Vec2,
  home: Vec2,
  age: F32 = 0,
  rhythm: Rhythm = :natural,
  rhythm_ticks: Int = 0,
}

pub fn Source.new(scent: Scent, at: Vec2) -> Source {
  claim result.scent == scent and result.rhythm == :natural

  Source { scent, at, goal: at, home: at }
}

// A move that gets nowhere, as against the window's edge, doesn't give it a new home.
pub fn Source.move_to(edit self, place: Vec2) {
  claim identical(self, Source { ..old self, goal: @goal, home: @home })

  if place != @goal { (@goal, @home) = (place, place) }
}

pub fn Source.is_basket(self) -> Bool { @scent != :violet }

pub fn Source.distance_from_home(self) -> F32 { (@goal - @home).length() }

pub fn Source.jump_to(edit self, place: Vec2) { (@at, @goal) = (place, place) }

pub fn Source.choose(edit self, chosen: Rhythm) {
  claim if chosen == old @rhythm {
    identical(self, old self)
  } else {
    identical(self, Source { ..old self, rhythm: chosen, rhythm_ticks: 0 })
  }

  if chosen != @rhythm { (@rhythm, @rhythm_ticks) = (chosen, 0) }
}

pub fn Source.tick(edit self) {
  claim @rhythm == old @rhythm and @rhythm_ticks == old @rhythm_ticks + 1

  @at = @at.mix(@goal, 0.3)
  @age += tick_seconds
  @rhythm_ticks += 1
}

// Where the latest tick fell in a round of a breath and a rest. The first after a choice is 0.
pub fn Source.beat(self) -> Int {
  (@rhythm_ticks - 1).floor_mod(breath_ticks + @rhythm.rest_ticks)
}

// How far through a breath of Pulsing or Slow it is, from 0 to 1. It's over 1 during a rest.
pub fn Source.breath_progress(self) -> F32 { (F32(@beat()) + 0.5) / F32(breath_ticks) }

pub fn Source.is_resting(self) -> Bool {
  // At 30 ticks a second, that's half a second of steam, and then one or two seconds of none.
  claim if @rhythm_ticks >= 1 {
    result == match @rhythm {
      :natural | :steady => false
      :pulsing => (@rhythm_ticks - 1) % 45 >= 15
      :slow => (@rhythm_ticks - 1) % 75 >= 15
    }
  }

  @beat() >= breath_ticks
}
