import ./helpers { play, run_for, shape_of }

test "the spotlight keeps to a hunting moth, and moves on when the hunt is over" {
  var world = World.new(1.6, 1, moths: 200), chosen = Set<Int>()
  run_for(edit world, 1)
  var spotlight = Spotlight.new(world)
  expect world.moths[spotlight.number].mind.search.is_surging()
  for _ in 0..90 * ticks_per_second {
    before = spotlight.number
    play(edit world, edit spotlight, 1)
    chosen.add(spotlight.number)
    expect spotlight.number == before or world.moths[before].mind.search.trail is none
    expect spotlight.track.last()?.at == world.moths[spotlight.number].at
  }

  expect chosen.size >= 3
}

test "Hunt again starts the track afresh, even if the moth has hardly moved" {
  var world = World.new(1.6, 1, moths: 200), spotlight = Spotlight.new(world)
  for ticks in [60, 3] {
    play(edit world, edit spotlight, ticks)
    expect spotlight.track.size > 1
    spotlight.hunt_again(edit world)
    expect spotlight.track == [Mark { at: world.moths[spotlight.number].at, whiff: none }]
  }
}

fn expect_to_move_on_in_three_seconds(edit world: World, edit spotlight: Spotlight) {
  number = spotlight.number
  play(edit world, edit spotlight, 89)
  expect spotlight.number == number
  play(edit world, edit spotlight, 1)
  expect spotlight.number != number and not spotlight.is_held
}

test "the spotlight stays on a moth that smells nothing, until three seconds after it runs dry" {
  set_time_limit(3m)
  var world = World.new(5, 1, moths: 200), found: Size? = none
  while found is none {
    world.tick()
    found = world.moths.find_where(moth => moth.mind.tank.carried == 600)
  }

  // A narrow window pulls the grate aside for a moment, so the moth is put down far from its steam.
  number = found else panic("no such moth")
  var spotlight = Spotlight { number, idle_ticks: patience }
  world.resize(1)
  spotlight.hunt_again(edit world)
  world.resize(5)
  for _ in 0..600 {
    play(edit world, edit spotlight, 1)
    expect spotlight.number == number and world.moths[number].mind.search.trail is none
  }

  play(edit world, edit spotlight, 1)
  expect world.moths[number].mind.activity == :spent

  // It's too late to send it again, and trying doesn't hold the spotlight.
  (world_before, spotlight_before) = (copy world, copy spotlight)
  spotlight.hunt_again(edit world)
  expect world == world_before and spotlight == spotlight_before
  expect_to_move_on_in_three_seconds(edit world, edit spotlight)
}

test "the spotlight stays on a moth that finds the grate, until three seconds after it's full" {
  var world = World.new(1.6, 1, moths: 200)
  run_for(edit world, 5)
  var spotlight = Spotlight.new(world)
  number = spotlight.number

  // The second time, it's sent back as it drifts away from its first meal.
  for ticks in [0, 89] {
    play(edit world, edit spotlight, ticks)
    spotlight.hunt_again(edit world)
    while world.moths[number].mind.activity is :searching | :drinking {
      play(edit world, edit spotlight, 1)
      expect spotlight.number == number
    }

    expect world.moths[number].mind.tank.is_full()
  }

  expect_to_move_on_in_three_seconds(edit world, edit spotlight)
}

fn can_be_seen(moth: Moth, world: World) -> Bool {
  moth.at.x.abs() < world.view.size.x / 2 and -world.view.size.y < moth.at.y < 0
}

fn surges(moth: Moth) -> Bool {
  moth.mind.activity == :searching and moth.mind.search.is_surging()
}

// Follows moths for a minute, checks each one as it's picked, and returns their numbers.
fn picks_in_a_minute(edit world: World) -> List<Int> {
  var spotlight = Spotlight.new(world), picks = List<Int>()
  for _ in 0..60 * ticks_per_second {
    if picks.last() != spotlight.number {
      moth = world.moths[spotlight.number]
      expect can_be_seen(moth, world)
      expect surges(moth)
        or not world.moths.any(other => can_be_seen(other, world) and surges(other))
      picks.push(spotlight.number)
    }

    play(edit world, edit spotlight, 1)
  }

  picks
}

test "with the grate at the downwind edge, each moth that's picked is in the window" {
  set_time_limit(4m)
  var world = World.new(each(F32(960) / 540, F32(380) / 740), 1)
  for _ in 0..20 { world.nudge_grate(shading.vec2(8, 0)) }
  run_for(edit world, 20)
  expect picks_in_a_minute(edit world).size >= 3
}

// The numbers were recorded from a run, so any change to how a moth is picked shows here.
test "with the grate where it starts, a minute's picks are the recorded ones" {
  set_time_limit(4m)
  (aspect, recorded) = each((F32(960) / 540, "120 732 2908"), (F32(380) / 740, "629 919 2766"))
  var world = World.new(aspect, 1)
  run_for(edit world, 20)
  expect picks_in_a_minute(edit world).map(number => "{number}").join(" ") == recorded
}

// There are so few moths that often none is surging, or none that's near the middle.
test "wherever the grate, the breeze and the window's edges are, the pick is one to watch" (
  grate: i8,
  lean: i8,
  shape: u8,
  seed: u32,
) {
  set_time_limit(3m)
  var world = World.new(1.6, seed, moths: 30)
  world.move_source(:violet, shading.vec2(F32(grate), -15))
  world.lean_breeze(F32(lean) / 100)
  for tick in 0..120 {
    if tick == 60 { world.resize(shape_of(shape)) }
    world.tick()
    picked = world.moths[Spotlight.new(world).number]
    in_sight = world.moths.filter(moth => can_be_seen(moth, world))
    expect can_be_seen(picked, world) == not in_sight.is_empty()
    expect surges(picked) or not in_sight.any(moth => surges(moth))
  }
}
