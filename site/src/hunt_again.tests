// What Hunt again does to the street. What it does to the spotlight is in spotlight.tests.
import shading { Vec2, vec2 }
import ./helpers { Meddling, meddle, run_for }
import ./mind { Activity }
import ./world { World }

fn put_down(edit world: World) -> Vec2 {
  expect world.hunt_again(0)
  world.moths[0].at
}

// ---- Where the moth is put down ----

test "a moth is put down six seconds downwind of the grate, or five units inside the window" {
  var world = World.new(1.7777778, 1, moths: 1)
  at = put_down(edit world)
  expect (at - world.sources[0].at).length().is_near(63, 0.01)
    and (at - vec2(-2, -42.4)).length() < 0.1

  world.move_source(:violet, vec2(500, -15))
  run_for(edit world, 2)
  expect (put_down(edit world) - vec2(83.89, -15 + world.wind.breeze.y * 6)).length() < 0.01
}

test "the place follows the breeze as it turns, and keeps inside the left edge too" {
  var world = World.new(1.6, 1, moths: 1)
  world.lean_breeze(-1)
  expect put_down(edit world).x > 0
  run_for(edit world, 5)
  expect (put_down(edit world) - vec2(-75, -15 + world.wind.breeze.y * 6)).length() < 0.01
}

test "whatever the viewer has done, a moth is put down at least five units inside the window" (
  steps: List<Meddling>,
) {
  set_time_limit(3m)
  var world = World.new(1.6, 1, moths: 1)
  for meddling in steps {
    meddle(edit world, meddling)
    (at, size) = (put_down(edit world), world.view.size)
    expect at.x.abs() <= size.x / 2 - 4.999 and 4.999 - size.y <= at.y <= -4.999
    world.tick()
  }
}

// ---- Which moths it changes ----

test "any moth can hunt again, unless it's falling or sipping dew" {
  set_time_limit(3m)
  activity =
    each(Activity.searching, Activity.drinking, Activity.sated, Activity.spent, Activity.sipping)
  var world = World.new(1.6, 1, moths: 200)
  while not world.moths.any(moth => moth.mind.activity == activity) { world.tick() }
  number = world.moths.find_where(moth => moth.mind.activity == activity) else panic("no such moth")
  before = copy world
  if activity is :spent | :sipping {
    expect not world.hunt_again(number) and world == before
  } else {
    expect world.hunt_again(number)
    (was, now) = (before.moths[number].mind, world.moths[number].mind)
    expect now.activity == :searching and now.search.trail is none
    expect now.search.usual_gaps == was.search.usual_gaps
  }
}

test "a minute after one moth is sent to hunt again, the other 2,999 are just as they'd have been" {
  set_time_limit(4m)
  var one = World.new(1.7777778, 1)
  run_for(edit one, 5)
  var other = copy one
  number = one.moths.find_where(moth => moth.mind.tank.carried == 1000) else panic("no such moth")
  expect other.hunt_again(number)
  run_for(edit one, 60)
  run_for(edit other, 60)
  for k in 0..3000 { expect (one.moths[k] == other.moths[k]) == (k != number) }
}
