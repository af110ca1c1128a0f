import ./rhythm { Rhythm }
import ./street

const view = street.view_for(1.6)

fn steam_for(edit plume: Plume, seconds: Int, has_source: Bool) {
  var wind = Wind.new(view, 1, 1), grate = Source.new(:violet, vec2(-50, -15))
  for _ in 0..seconds * street.ticks_per_second {
    wind.tick(0)
    grate.tick()
    plume.drift(wind)
    if has_source { plume.breathe(grate, wind, grate.age) }
  }
}

test "steam rises downwind of its source, in lengths with gaps between them" {
  var plume = Plume.new(:violet)
  steam_for(edit plume, 10, true)
  expect plume.puffs.all(puff => puff.age < 3 or (puff.at.x > -50 and puff.at.y < -15))
  expect plume.puffs.count(puff => puff.strength() > 0.5) > plume.puffs.size / 5
  expect plume.puffs.count(puff => puff.strength() == 0) > plume.puffs.size / 5
}

test "a plume stops growing, and is gone soon after its source is" {
  var plume = Plume.new(:violet)
  steam_for(edit plume, 30, true)
  expect 419 <= plume.puffs.size / strand_count <= 421
  steam_for(edit plume, 15, false)
  expect plume.puffs.is_empty()
}

test "a breath tapers at both ends, and is drawn out along the wind" {
  wind = Wind.new(view, 0, 1)
  var plume = Plume.new(:violet), grate = Source.new(:violet, vec2(0, -15))
  grate.choose(each(Rhythm.pulsing, Rhythm.slow))
  for _ in 0..15 {
    grate.tick()
    plume.breathe(grate, wind, grate.age)
  }

  // In still air, this is where each row would be after three seconds.
  rows = plume.puffs.chunks(strand_count).map(row => row.map(puff => puff.at + puff.stray * 3))
  widths = rows.map(row => (row[0] - row[strand_count - 1]).length())
  expect widths[0] < widths[7] * 0.6 and widths[14] < widths[7] * 0.6
  expect rows[0][6].y < rows[14][6].y - 1.5
}
