import shading { Vec2 }
import ./mind { Senses }

test "a moth is described as it surges, sweeps and drinks" {
  var moth = Mind.new(12, :left, 1000, 2000)
  expect describe(moth) == "Roaming, with no scent"
  moth.tick(Senses { whiff: :violet })
  expect describe(moth) == "Surging upwind"
  for _ in 0..14 { moth.tick(Senses {}) }
  expect describe(moth) == "Sweep 2, for 0.50 s"
  moth.tick(Senses { whiff: :violet, nectar: :violet })
  expect describe(moth) == "Drinking"
}

test "ticks with the same scent join up in the strip" {
  smelled: List<Scent?> = [:violet, :violet, none, :violet, :jasmine, none]
  expect whiffs_in(smelled.map(whiff => Mark { at: Vec2.zero(), whiff })) == [
    Whiff { scent: :violet, start: 174, ticks: 2 },
    Whiff { scent: :violet, start: 177, ticks: 1 },
    Whiff { scent: :jasmine, start: 178, ticks: 1 },
  ]
}

test "all three of a moth's expected gaps are given, and only the one in use is marked" {
  var search = Search.new(20, :left)
  expect memories_of(search).all(memory => not memory.is_in_use)
  search.sense(:violet)
  for _ in 0..40 { search.sense(none) }
  search.sense(:jasmine)
  expect memories_of(search) == [
    Memory { scent: :violet, usual_gap: "0.83 s", is_in_use: false },
    Memory { scent: :honeysuckle, usual_gap: "0.67 s", is_in_use: false },
    Memory { scent: :jasmine, usual_gap: "0.67 s", is_in_use: true },
  ]
}

// It has 1,200 drops, expects gaps of 20, 12 and 31 ticks, and is in its third sweep after jasmine.
fn seasoned_moth() -> Mind {
  var moth = Mind.new(12, :left, 1383, 2000)
  for (scent, gap) in [(Scent.violet, 44), (Scent.jasmine, 88), (Scent.jasmine, 0)] {
    moth.tick(Senses { whiff: scent })
    for _ in 0..gap { moth.tick(Senses {}) }
  }

  while moth.search.sweeps < 3 { moth.tick(Senses {}) }
  moth
}

test "a moth that's sent to hunt again in mid-sweep roams, and learns nothing from that gap" {
  var moth = seasoned_moth()
  expect moth.tank.carried == 1200 and moth.search.usual_gaps == [20, 12, 31]
  expect moth.search.trail == :jasmine and moth.search.sweeps == 3

  moth.hunt_again()
  expect describe(moth) == "Roaming, with no scent" and moth.tank.carried == 1200
  expect memories_of(moth.search) == [
    Memory { scent: :violet, usual_gap: "0.67 s", is_in_use: false },
    Memory { scent: :honeysuckle, usual_gap: "0.40 s", is_in_use: false },
    Memory { scent: :jasmine, usual_gap: "1.03 s", is_in_use: false },
  ]

  moth.tick(Senses { whiff: :violet })
  expect describe(moth) == "Surging upwind" and moth.search.trail == :violet
  expect moth.tank.carried == 1199 and moth.search.usual_gaps == [20, 12, 31]
}
