import ./helpers { run_for }
import ./search { Gap }

test "the ledger balances at every tick, and what's drunk and burned only grows" {
  var world = World.new(1.6, 1, moths: 200), last = take_of(world).ledger
  start = copy last
  world.toggle_rival(:jasmine, covers: [])
  for _ in 0..400 {
    world.tick()
    ledger = take_of(world).ledger
    expect ledger.drunk == ledger.carried + ledger.burned
    expect ledger.drunk >= last.drunk and ledger.burned > last.burned
    last = ledger
  }

  expect start.burned == 0 and last.drunk > start.drunk
}

test "each chart has the gaps that its own followers expect of its own scent" {
  var world = World.new(1.6, 1, moths: 300)
  world.toggle_rival(:jasmine, covers: [])
  expect take_of(world).following.map(entry => entry.chart.median) == [none, none]

  run_for(edit world, 20)
  following = take_of(world).following
  expect following.map(entry => entry.scent) == [Scent.violet, Scent.jasmine]
  for entry in following {
    var gaps = List<Gap>()
    for moth in world.moths {
      search = moth.mind.search
      if search.trail == entry.scent { gaps.push(search.usual_gaps[Int(entry.scent)]) }
    }

    expect gaps.size > 10 and entry.moths == gaps.size and entry.chart == chart.of(gaps)
  }
}

// The whole swarm in a 16:9 window, as the page first shows it.
fn opening_street() -> World {
  var world = World.new(1.7777778, 1)
  run_for(edit world, 5)
  world
}

fn medians(world: World) -> List<F64> {
  take_of(world).following.map(entry => F64(entry.chart.median else panic("no followers")) / 30.0)
}

test "the swarm learns in a minute that the grate is Slow, and in another that it's Steady" {
  set_time_limit(4m)
  var world = opening_street()
  world.choose_rhythm(:violet, :slow)
  run_for(edit world, 60)
  expect medians(world)[0] >= 0.8
  world.choose_rhythm(:violet, :steady)
  run_for(edit world, 60)
  expect medians(world)[0] <= 0.5
}

test "the swarm learns a Steady grate and a Slow jasmine at the same time" {
  set_time_limit(4m)
  var world = opening_street()
  world.choose_rhythm(:violet, :steady)
  world.toggle_rival(:jasmine, covers: [])
  world.choose_rhythm(:jasmine, :slow)
  run_for(edit world, 90)
  expect medians(world)[1] >= medians(world)[0] * 1.5
}

test "a moth that's sent from its meal to hunt again no longer counts as a follower" {
  set_time_limit(4m)
  var world = opening_street(), found: Size? = none
  world.toggle_rival(:honeysuckle, covers: [])
  while found is none {
    world.tick()
    found = world.moths.find_where(moth => {
      mind = moth.mind
      mind.activity == :drinking and mind.search.trail == :honeysuckle and mind.tank.carried == 900
    })
  }

  (number, before) = (found else panic("no such moth"), take_of(world))
  expect world.hunt_again(number)
  (moth, after) = (world.moths[number], take_of(world))
  expect moth.at == world.sources[0].at + world.wind.breeze * 6
  expect moth.mind.activity == :searching and moth.mind.search.trail is none
  expect moth.mind.tank.carried == 900 and after.ledger == before.ledger
  expect after.following[0] == before.following[0]
  expect after.following[1].moths == before.following[1].moths - 1
  expect after.following[1].chart.bars.sum() == before.following[1].chart.bars.sum() - 1
}
