const at_the_grate = Senses { whiff: :violet, nectar: :violet }

// Ticks until the moth turns to something else, and returns how long that took.
fn ticks_until_change(edit mind: Mind, senses: Senses) -> Int {
  before = mind.activity
  for ticks in 1..10_000 {
    mind.tick(senses)
    if mind.activity != before { return ticks }
  }

  panic("the moth is stuck")
}

test "a moth drinks its fill, ignores the scent until it's hungry, and searches again" {
  var mind = Mind.new(10, :left, 1001, 2000)
  expect ticks_until_change(edit mind, at_the_grate) == 1 and mind.activity == :drinking
  expect ticks_until_change(edit mind, at_the_grate) == 40 and mind.activity == :sated
  expect ticks_until_change(edit mind, at_the_grate) == 250 and mind.activity == :searching
  expect (mind.tank.drunk, mind.tank.carried, mind.tank.burned) == (3001, 2000, 1001)
}

test "a moth doesn't land on a source that it can't smell" {
  var mind = Mind.new(10, :left, 1000, 2000)
  mind.tick(Senses { whiff: each(none, some(Scent.violet)), nectar: :jasmine })
  expect mind.activity == :searching
}

test "a moth whose source is taken away stops drinking" {
  var mind = Mind.new(10, :left, 1001, 2000)
  mind.tick(at_the_grate)
  mind.tick(Senses { nectar: each(none, some(Scent.jasmine)) })
  expect mind.activity == :searching and mind.tank.carried == 1000
}

test "a moth that runs dry falls, sips dew from the street, and flies again" {
  var mind = Mind.new(10, :left, 10, 2000)
  expect ticks_until_change(edit mind, Senses { whiff: :violet }) == 11
  mind.tick(at_the_grate)
  expect mind.activity == :spent and mind.search.trail is none

  on_ground = Senses { is_on_ground: true }
  expect ticks_until_change(edit mind, on_ground) == 1 and mind.activity == :sipping
  expect ticks_until_change(edit mind, on_ground) == 125 and mind.activity == :searching
}

test "a moth that hunts again burns what it carries over 1,500 drops, and keeps any less" {
  (had, kept) = each((0, 0), (1499, 1499), (1500, 1500), (1501, 1500), (3000, 1500))
  var mind = Mind.new(10, :left, had, 2000)
  mind.hunt_again()
  expect (mind.tank.drunk, mind.tank.carried, mind.tank.burned) == (had, kept, had - kept)
}

test "a moth that was drifting away heeds the first whiff of its new hunt" {
  var mind = Mind.new(10, :left, 2990, 2000)
  for _ in 0..3 { mind.tick(at_the_grate) }
  expect mind.activity == :sated
  mind.hunt_again()
  mind.tick(Senses { whiff: :violet })
  expect mind.activity == :searching and mind.search.is_surging() and mind.tank.carried == 1499
}
