// A moth in flight. It's told only what it senses and how the wind blows where it is. Nothing here
// can see a source, or another moth.
import shading { Camera2d, Vec2, direction, modulo, vec2 }
import ./dice { Dice }
import ./fuel
import ./mind { Mind, Senses }
import ./search
import ./street { tick_seconds }

const surge_speed: F32 = 10.5
const sweep_speed: F32 = 20
const roam_speed: F32 = 8

// In a tick, a moth makes this share of a turn, and it's pushed about by this share of a gust.
const agility: F32 = 0.42
const buffeting: F32 = 0.3

// `velocity` is how it moved in the last tick. It smells a scent that's thicker than `threshold`.
// `felt_wind` lags the real wind, and `whim` is the angle that it flies at with nothing to follow.
pub type Moth {
  pub readonly mind: Mind,
  pub readonly at: Vec2,
  pub readonly velocity: Vec2 = Vec2.zero(),
  pub readonly threshold: F32,
  felt_wind: Vec2 = Vec2.zero(),
  whim: F32,
  dice: Dice,
}
  // So clean air never smells of anything.
  claim @threshold > 0

pub fn Moth.new(seed: u32, view: Camera2d) -> Moth {
  claim result.mind.search.trail is none

  var dice = Dice.new(seed)
  mind = Mind.new(
    usual_gap: dice.between(8, 30).to_int_clamped(1, search.longest_gap),
    side: if dice.chance(0.5) { :left } else { :right },
    first_meal: dice.between(900, 2600).to_int_clamped(0, fuel.capacity),
    appetite: dice.between(1500, 2300).to_int_clamped(0, fuel.capacity),
  )
  at = street.place_at(street.bounds_around(view), dice.uv())
  Moth { mind, at, threshold: dice.between(0.5, 2.5), whim: dice.between(0, 6.3), dice }
}

pub fn Moth.tick(edit self, senses: Senses, wind: Vec2) {
  // All of Mind.tick's claims hold for a moth in flight.
  claim @mind == after_thinking(old @mind, senses)

  // It never stops feeling the wind, however old it is and whatever it's doing.
  claim if is_moderate(old @felt_wind) and is_moderate(wind) {
    comes_closer(old @felt_wind.x, @felt_wind.x, wind.x)
      and comes_closer(old @felt_wind.y, @felt_wind.y, wind.y)
  }

  // A moth flies the search that it has decided on, and only a gust pushes it off that course.
  claim identical(@at, old @at + @velocity * tick_seconds)
  claim if @mind.activity == :searching {
    wanted = @search_velocity() + (wind - @felt_wind) * buffeting
    identical(@velocity, (old @velocity).mix(wanted, agility))
  }

  @mind.tick(senses)
  @felt_wind = @felt_wind.mix(wind, 0.03)
  @whim += @dice.between(-0.3, 0.3)
  @velocity = @velocity.mix(@wanted_velocity(wind), agility)
  @at += @velocity * tick_seconds
}

spec fn after_thinking(mind: Mind, senses: Senses) -> Mind {
  var after = mind
  after.tick(senses)
  after
}

spec fn is_moderate(wind: Vec2) -> Bool { wind.x.abs() <= 1000 and wind.y.abs() <= 1000 }

// A fortieth of the way in each tick is over half of it in a second.
spec fn comes_closer(from: F32, to: F32, goal: F32) -> Bool {
  (to - goal).abs() <= (from - goal).abs() * 0.975 + 0.001
}

fn Moth.wanted_velocity(self, wind: Vec2) -> Vec2 {
  match @mind.activity {
    :searching => @search_velocity() + (wind - @felt_wind) * buffeting
    :sated => wind * 1.1 + direction(@whim) * 5
    :spent => vec2(wind.x * 0.4 + @whim.sin() * 4, 9)
    :drinking => @felt_wind * -0.12
    :sipping => Vec2.zero()
  }
}

// A surge keeps a little of the last sweep's slant, so the moth tends to leave a wisp by the far
// side, and its next sweep turns back into it. The first sweeps after a whiff still gain ground,
// which makes a zigzag. Later ones slip back, in case the moth has overshot.
fn Moth.search_velocity(self) -> Vec2 {
  spec downwind = @felt_wind.normalize_or_zero()
  spec feels_wind = is_moderate(@felt_wind) and @felt_wind.length_squared() >= 0.01
  spec side = if @mind.search.side == :left { F32(-1) } else { F32(1) }
  claim if feels_wind and @mind.search.is_surging() { result.dot(downwind) < -10 }

  // Every sweep crosses the wind at the same speed, so one that lasts longer is wider.
  claim if feels_wind and @mind.search.sweeps > 0 {
    (result.cross(downwind) - side * 20).abs() < 0.01
  }

  (search, upwind) = (@mind.search, -@felt_wind.normalize_or_zero())
  sideways = upwind.perpendicular() * (if search.side == :left { -1 } else { 1 })
  if search.trail is none {
    return direction(@whim) * 5 + sideways * roam_speed - upwind * 1.5
  }

  if search.is_surging() { return upwind * surge_speed + sideways * 5 }
  sideways * sweep_speed + upwind * (8 - F32(search.sweeps) * 1.6)
}

// A moth that leaves by one edge comes back by the opposite one, with no trail to follow.
pub fn Moth.stay_in(edit self, bounds: Camera2d) {
  claim @mind == old @mind or (@mind.search.trail is none and @mind.tank == old @mind.tank)
  claim @mind.search.usual_gaps == old @mind.search.usual_gaps
  claim identical(self, Moth { ..old self, at: @at, mind: @mind })

  // It's left alone until it does leave.
  spec from_corner = old @at - bounds.top_left
  claim if 0 <= from_corner.x <= bounds.size.x and 0 <= from_corner.y <= bounds.size.y {
    identical(self, old self)
  }

  inside = @at - bounds.top_left
  if 0 <= inside.x <= bounds.size.x and 0 <= inside.y <= bounds.size.y { return }
  @at = bounds.top_left + vec2(modulo(inside.x, bounds.size.x), modulo(inside.y, bounds.size.y))
  @mind.lose_trail()
}

// It's put down here, and told nothing of where that is. The jump is no part of its `velocity`, so
// it leaves no track.
pub fn Moth.hunt_again(edit self, from: Vec2) {
  proved require @mind.can_hunt_again()
  claim identical(@at, from) and starts_afresh(old self, self)

  @at = from
  @mind.hunt_again()
}

// It's searching, with no trail, and has burned what it had over 1,500 drops. But for its place,
// the rest is as it was: what it expects, the way that it's heading and the wind that it feels.
pub spec fn starts_afresh(before: Moth, after: Moth) -> Bool {
  (was, now) = (before.mind, after.mind)
  now.activity == :searching
    and now.search.trail is none
    and now.tank.carried == min(was.tank.carried, 1500)
    and now.tank.drunk == was.tank.drunk
    and now.search.usual_gaps == was.search.usual_gaps
    and now.search.side == was.search.side
    and identical(after, Moth { ..before, at: after.at, mind: now })
}
