// The things that give off a scent. Violet's is a grate in the road, and each of its rivals' is a
// basket of flowers that hangs in the air.
import shading { Camera2d, Vec2, vec2 }
import ./scent { Scent }
import ./street { curb_y, tick_seconds }

// A moth that's this near can drink.
pub const reach: F32 = 4.4

// It glides toward `goal`, which is where the viewer last put it. `age` is in seconds, and is only
// good for fading in, since it stops growing after some days.
pub data Source { scent: Scent, at: Vec2, goal: Vec2, age: F32 = 0 }

pub fn Source.new(scent: Scent, near: Vec2, view: Camera2d) -> Source {
  at = allowed_place(scent, near, view)
  Source { scent, at, goal: at }
}

// Every source stays in sight. The grate stays in the road, and a basket stays above it.
pub fn allowed_place(scent: Scent, wanted: Vec2, view: Camera2d) -> Vec2 {
  (top, bottom) = if scent == :violet {
    (curb_y + 3, F32(-4))
  } else {
    (view.top_left.y + 10, curb_y - 6)
  }

  side = view.size.x / 2 - 6
  wanted.max(vec2(-side, top)).min(vec2(side, bottom))
}

pub fn Source.move_to(edit self, wanted: Vec2, view: Camera2d) {
  @goal = allowed_place(@scent, wanted, view)
}

// It doesn't glide back into a new window, since the street may be paused.
pub fn Source.stay_in(edit self, view: Camera2d) {
  @at = allowed_place(@scent, @at, view)
  @move_to(@goal, view)
}

pub fn Source.tick(edit self) {
  @at = @at.mix(@goal, 0.3)
  @age += tick_seconds
}

test "the grate can't leave the road, and a basket can't leave the window" {
  view = street.view_for(1.6)
  expect Source.new(:violet, vec2(20, -70), view).at == vec2(20, -20.5)
  expect Source.new(:jasmine, vec2(20, -70), view).at == vec2(20, -70)
  expect Source.new(:jasmine, vec2(-500, 9), view).at == vec2(-74, -29.5)
}
