test "the spotlight keeps to a hunting moth, and moves on when the hunt is over" {
  var world = World.new(1.6, 1, moths: 200), chosen = Set<Int>()
  for _ in 0..30 { world.tick() }
  var spotlight = Spotlight.new(world)
  expect world.moths[spotlight.number].mind.search.is_surging()
  for _ in 0..90 * ticks_per_second {
    before = spotlight.number
    world.tick()
    spotlight.tick(world)
    chosen.add(spotlight.number)
    expect spotlight.number == before or world.moths[before].mind.search.trail is none
    expect spotlight.track.last()?.at == world.moths[spotlight.number].at
  }

  expect chosen.size >= 3
}
