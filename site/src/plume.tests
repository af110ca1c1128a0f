import ./street

const view = street.view_for(1.6)

fn steam_for(edit plume: Plume, seconds: Int, has_source: Bool) {
  var wind = Wind.new(view, 1, 1), grate = Source.new(:violet, vec2(-50, -15), view)
  for _ in 0..seconds * street.ticks_per_second {
    wind.tick(0)
    grate.tick()
    plume.drift(wind)
    if has_source { plume.breathe(grate, wind, grate.age) }
  }
}

test "steam rises downwind of its source, in lengths with gaps between them" {
  var plume = Plume.new(:violet)
  steam_for(edit plume, 10, true)
  expect plume.puffs.all(puff => puff.age < 3 or (puff.at.x > -50 and puff.at.y < -15))
  expect plume.puffs.count(puff => puff.strength() > 0.5) > plume.puffs.size / 5
  expect plume.puffs.count(puff => puff.strength() == 0) > plume.puffs.size / 5
}

test "a plume stops growing, and is gone soon after its source is" {
  var plume = Plume.new(:violet)
  steam_for(edit plume, 30, true)
  expect 419 <= plume.puffs.size / thread_count <= 421
  steam_for(edit plume, 15, false)
  expect plume.puffs.is_empty()
}
