import shading { Vec2 }
import ./mind { Senses }

test "a moth is described as it surges, sweeps and drinks" {
  var moth = Mind.new(12, :left, 1000, 2000)
  expect describe(moth) == "Roaming, with no scent"
  moth.tick(Senses { whiff: :violet })
  expect describe(moth) == "Surging upwind"
  for _ in 0..14 { moth.tick(Senses {}) }
  expect describe(moth) == "Sweep 2, for 0.50 s"
  moth.tick(Senses { whiff: :violet, nectar: :violet })
  expect describe(moth) == "Drinking"
}

test "ticks with the same scent join up in the strip" {
  smelled: List<Scent?> = [:violet, :violet, none, :violet, :jasmine, none]
  expect whiffs_in(smelled.map(whiff => Mark { at: Vec2.zero(), whiff })) == [
    Whiff { scent: :violet, start: 174, ticks: 2 },
    Whiff { scent: :violet, start: 177, ticks: 1 },
    Whiff { scent: :jasmine, start: 178, ticks: 1 },
  ]
}

test "all three of a moth's expected gaps are given, and only the one in use is marked" {
  var search = Search.new(20, :left)
  expect memories_of(search).all(memory => not memory.is_in_use)
  search.sense(:violet)
  for _ in 0..40 { search.sense(none) }
  search.sense(:jasmine)
  expect memories_of(search) == [
    Memory { scent: :violet, usual_gap: "0.83 s", is_in_use: false },
    Memory { scent: :honeysuckle, usual_gap: "0.67 s", is_in_use: false },
    Memory { scent: :jasmine, usual_gap: "0.67 s", is_in_use: true },
  ]
}
