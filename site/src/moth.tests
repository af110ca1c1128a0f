const view = street.view_for(1.6)
const east_wind = vec2(-10, 0)

// How far a moth moves in this many ticks.
fn fly(edit moth: Moth, ticks: Int, senses: Senses) -> Vec2 {
  start = moth.at
  for _ in 0..ticks { moth.tick(senses, east_wind) }
  moth.at - start
}

// A moth that has had time to feel the wind, and has just had a whiff.
fn on_the_trail(seed: u32) -> Moth {
  var moth = Moth.new(seed, view)
  _ = fly(edit moth, 200, Senses { whiff: :violet })
  moth
}

test "a moth with the scent flies upwind, at a slight slant" (seed: u32) {
  var moth = on_the_trail(seed)
  moved = fly(edit moth, 30, Senses { whiff: :violet })
  expect moved.x.is_near(10.5, 0.2) and moved.y.abs().is_near(5, 0.1)
}

test "a moth without it crosses the wind, further each time and the other way" (seed: u32) {
  var moth = on_the_trail(seed), crossings = List.filled(8, F32(0))
  while moth.mind.search.trail is not none {
    moved = fly(edit moth, 1, Senses {})
    crossings[moth.mind.search.sweeps] += moved.y
  }

  for k in 2..8 {
    expect crossings[k] * crossings[k - 1] < 0 and crossings[k].abs() > crossings[k - 1].abs()
  }
}

test "a moth that leaves by one edge comes back by the other, without its trail" {
  var moth = on_the_trail(1)
  moth.at = vec2(91, -50)
  moth.stay_in(street.air_around(view))
  expect moth.at == vec2(-89, -50) and moth.mind.search.trail is none
}
