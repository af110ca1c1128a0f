test "the ledger balances at every tick, and what's drunk and burned only grows" {
  var world = World.new(1.6, 1, moths: 200), last = take_of(world).ledger
  start = copy last
  world.toggle_rival(:jasmine)
  for _ in 0..400 {
    world.tick()
    ledger = take_of(world).ledger
    expect ledger.drunk == ledger.carried + ledger.burned
    expect ledger.drunk >= last.drunk and ledger.burned > last.burned
    last = ledger
  }

  expect start.burned == 0 and last.drunk > start.drunk
}
