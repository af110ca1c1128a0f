const view = street.view_for(1.6)
const east_wind = vec2(-10, 0)

// How far a moth moves in this many ticks.
fn fly(edit moth: Moth, ticks: Int, senses: Senses, wind: Vec2 = east_wind) -> Vec2 {
  start = moth.at
  for _ in 0..ticks { moth.tick(senses, wind) }
  moth.at - start
}

// A moth that has had time to feel the wind, and has just had a whiff.
fn on_the_trail(seed: u32) -> Moth {
  var moth = Moth.new(seed, view)
  _ = fly(edit moth, 200, Senses { whiff: :violet })
  moth
}

test "a moth with the scent flies upwind, at a slight slant" (seed: u32) {
  var moth = on_the_trail(seed)
  moved = fly(edit moth, 30, Senses { whiff: :violet })
  expect moved.x.is_near(10.5, 0.2) and moved.y.abs().is_near(5, 0.1)
}

test "a surge slants the same way as the sweep that it ended" (seed: u32) {
  var moth = on_the_trail(seed)
  sweep = each(3, 4)
  while moth.mind.search.sweeps < sweep { _ = fly(edit moth, 1, Senses {}) }
  swept = fly(edit moth, 5, Senses {})
  _ = fly(edit moth, 15, Senses { whiff: :violet })
  expect fly(edit moth, 15, Senses { whiff: :violet }).y * swept.y > 0
}

test "a moth without it crosses the wind, further each time and the other way" (seed: u32) {
  var moth = on_the_trail(seed), crossings = List.filled(8, F32(0))
  while moth.mind.search.trail is not none {
    moved = fly(edit moth, 1, Senses {})
    crossings[moth.mind.search.sweeps] += moved.y
  }

  for k in 2..8 {
    expect crossings[k] * crossings[k - 1] < 0 and crossings[k].abs() > crossings[k - 1].abs()
  }
}

// The width of each sweep after a last whiff, from one turn in the moth's track to the next.
fn sweep_widths(usual_gap: search.Gap, side: search.Side) -> List<F32> {
  var moth = Moth { ..on_the_trail(1), mind: Mind.new(usual_gap, side, 3000, 2000) }
  _ = fly(edit moth, 30, Senses { whiff: :violet })
  var turns = List<F32>()
  while moth.mind.search.trail is not none {
    (was_at, was_moving) = (moth.at.y, moth.velocity.y)
    if fly(edit moth, 1, Senses {}).y * was_moving < 0 { turns.push(was_at) }
  }

  List.filled_by(turns.size - 1, k => (turns[k + 1] - turns[k]).abs())
}

test "in its track, each sweep is wider than the last, and wider for expecting longer gaps" {
  (gap, side) = (each(1..=87), each(search.Side.left, search.Side.right))
  (hasty, patient) = (sweep_widths(gap, side), sweep_widths(gap + 3, side))
  expect hasty.size == 6 and patient.size == 6
  for k in 0..6 {
    expect k == 0 or hasty[k] > hasty[k - 1] + 0.5
    expect patient[k] > hasty[k] + 0.5
  }
}

// At 20 units a second, sweeps of 18, 33 and 48 ticks would cover 12, 22 and 32, less the turns.
test "a sweep is as wide as its time at full speed" {
  widths = sweep_widths(40, :left)
  for k, full in [F32(12), 22, 32] { expect full - 2 < widths[k] < full }
}

test "a whiff turns the widest sweep upwind within a sixth of a second" (seed: u32) {
  var moth = on_the_trail(seed)
  while moth.mind.search.sweeps < 7 { _ = fly(edit moth, 1, Senses {}) }
  _ = fly(edit moth, 10, Senses {})
  expect moth.velocity.x < 0 and moth.velocity.y.abs() > 19
  _ = fly(edit moth, 5, Senses { whiff: :violet })
  expect moth.velocity.x > 9 and moth.velocity.y.abs() < 6.5
}

// A moth that has lived through this many meals, and is searching again.
fn after_meals(meals: Int) -> Moth {
  var moth = on_the_trail(1)
  for _ in 0..meals {
    while moth.mind.activity != :sated {
      _ = fly(edit moth, 1, Senses { whiff: :violet, nectar: :violet })
    }

    while moth.mind.activity != :searching { _ = fly(edit moth, 1, Senses {}) }
  }

  moth
}

test "when the wind turns, a moth of any age surges and sweeps by the new one" {
  var moth = after_meals(each(0, 1, 40))
  downwind = direction(F32(each(0..8)) * 0.785)
  (whiff, wind) = (Senses { whiff: :violet }, downwind * 10)
  _ = fly(edit moth, 240, whiff, wind: wind)
  surge = fly(edit moth, 30, whiff, wind: wind)
  expect surge.dot(downwind).is_near(-10.5, 0.2)

  while moth.mind.search.sweeps < 5 { _ = fly(edit moth, 1, Senses {}, wind: wind) }
  _ = fly(edit moth, 10, Senses {}, wind: wind)
  expect moth.velocity.cross(downwind).abs().is_near(20, 0.3)
  expect moth.velocity.dot(downwind).abs() < 0.3
}

test "a moth with no trail roams across the wind" {
  var moth = Moth.new(u32(each(0..100)), view)
  moved = fly(edit moth, 600, Senses {})
  expect moth.mind.activity == :searching and moved.y.abs() > 60 and moved.y.abs() > moved.x.abs()
}

test "a full moth drifts downwind, whatever it smells" (seed: u32) {
  var moth = on_the_trail(seed)
  while moth.mind.activity != :sated {
    _ = fly(edit moth, 1, Senses { whiff: :violet, nectar: :violet })
  }

  var twin = copy moth
  expect fly(edit moth, 90, Senses { whiff: :violet }).x < -15
  _ = fly(edit twin, 90, Senses {})
  expect moth == twin
}

test "a moth that runs dry falls, and sits still while it sips dew" (seed: u32) {
  var moth = Moth { ..on_the_trail(seed), mind: Mind.new(10, :left, 0, 2000) }
  _ = fly(edit moth, 30, Senses {})
  expect moth.mind.activity == :spent and fly(edit moth, 30, Senses {}).y.is_near(9, 0.1)

  _ = fly(edit moth, 30, Senses { is_on_ground: true })
  expect fly(edit moth, 60, Senses { is_on_ground: true }).length() < 0.01
  expect moth.mind.activity == :sipping
}

test "a moth that leaves by one edge comes back by the other, without its trail" {
  var moth = on_the_trail(1)
  (outside, inside) = each(
    (vec2(91, -50), vec2(-89, -50)),
    (vec2(-91, -50), vec2(89, -50)),
    (vec2(20, -111), vec2(20, 9)),
    (vec2(20, 11), vec2(20, -109)),
  )
  moth.at = outside
  moth.stay_in(street.bounds_around(view))
  expect moth.at == inside and moth.mind.search.trail is none
}
