// Where the sources are: always in sight, back in their places when there's room, and hung clear.
import ./helpers { Meddling, meddle, run_for, shape_of }
import ./world { World }

// The baskets are hung anywhere in the window, even on top of each other.
fn street_with_baskets(shape: u8, honeysuckle: (u8, u8), jasmine: (u8, u8)) -> World {
  var world = World.new(shape_of(shape), 1, moths: 0)
  for (scent, (x, y)) in [(Scent.honeysuckle, honeysuckle), (Scent.jasmine, jasmine)] {
    world.add_source(scent, street.place_at(world.view, vec2(F32(x), F32(y)) / 255))
  }

  world
}

fn has_sources_in_sight(world: World) -> Bool {
  world.sources.all(source => (street.uv_of(world.view, source.at) - 0.5).max_abs_component() < 0.5)
}

// How many baskets' widths or heights there are from one to the other, as they're drawn.
fn spacing(one: Vec2, other: Vec2) -> F32 { ((one - other) / vec2(10, 11)).max_abs_component() }

// ---- Every source stays in sight ----

test "the grate can't leave the road, and a basket can't leave the window" {
  view = street.view_for(1.6)
  expect allowed_place(:violet, vec2(20, -70), view) == vec2(20, -20.5)
  expect allowed_place(:jasmine, vec2(20, -70), view) == vec2(20, -70)
  expect allowed_place(:jasmine, vec2(-500, 9), view) == vec2(-74, -29.5)
}

// test/layout.py keeps the words and controls clear of this place.
test "the grate starts 17% of the way across the window, and 15 units from its bottom" (shape: u8) {
  world = World.new(shape_of(shape), 1, moths: 0)
  at = world.sources[0].at
  expect street.uv_of(world.view, at).x.is_near(0.17, 0.0001) and at.y == -15
  expect world.view.size.y.is_near(max(100, 76 / shape_of(shape).clamp(0.25, 5)), 0.001)
}

test "whatever the viewer does, every source is in sight, with or without a tick" (
  steps: List<(Meddling, Bool)>,
) {
  set_time_limit(3m)
  var world = World.new(1.6, 1, moths: 0)
  for (meddling, is_paused) in steps {
    meddle(edit world, meddling)
    if not is_paused { world.tick() }
    expect has_sources_in_sight(world)
  }
}

test "a narrower window keeps the breeze, and brings every source back into sight" {
  var world = World.new(2.4, 1, moths: 0)
  world.add_source(:jasmine, vec2(100, -60))
  world.lean_breeze(-0.5)
  run_for(edit world, 2)
  world.resize(1)
  run_for(edit world, 2)
  expect world.wind.lean == -0.5 and world.wind.breeze.x < -3
  expect world.sources.map(source => (source.scent, source.at.map(shading.round)))
    == [(Scent.violet, vec2(-44, -15)), (Scent.jasmine, vec2(44, -60))]
}

// ---- A source goes back when there's room ----

test "in any run of windows, a source is where it was put if there's room, and baskets stay apart" (
  start: (u8, (u8, u8), (u8, u8)),
  steps: List<(u8, Scent?, Bool)>,
) {
  set_time_limit(3m)
  var world = street_with_baskets(start.0, start.1, start.2)
  var put = world.sources.map(source => source.goal), least = min(spacing(put[1], put[2]), 1)
  for (shape, moved, is_paused) in steps + [(255, none, true)] {
    world.resize(shape_of(shape))
    if not is_paused { world.tick() }
    expect has_sources_in_sight(world)
    for k, at in put {
      has_room = at.x.abs() <= world.view.size.x / 2 - 6 and at.y >= 10 - world.view.size.y
      if has_room { expect world.sources[k].goal == at }
    }

    expect spacing(world.sources[1].goal, world.sources[2].goal) >= least

    // Moving one source leaves the others where they're seen.
    scent = moved else continue
    (k, before) = (Int(scent), copy world.sources)
    world.move_source(scent, before[k].goal - vec2(if before[k].goal.x > 0 { 8 } else { -8 }, 0))
    goals = world.sources.map(source => source.goal)
    expect [0, 1, 2].all(other => other == k or goals[other] == before[other].goal)
    put[k] = goals[k]
    least = min(min(spacing(put[1], put[2]), spacing(goals[1], goals[2])), 1)
  }
}

test "a source that's pushed in and back keeps its rhythm, and a key that can't move it is no move" {
  var world = World.new(2.16, 1, moths: 0)
  world.add_source(:honeysuckle, vec2(35, -49))
  world.add_source(:jasmine, vec2(69, -49))
  for scent in Scent.all { world.choose_rhythm(scent, :slow) }
  var twin = copy world
  world.resize(0.46)
  world.nudge_grate(vec2(-8, 0))
  run_for(edit world, 1)
  world.resize(2.16)
  run_for(edit twin, 1)
  expect world.sources == twin.sources
}

test "a basket goes back, and leaves the other where the viewer put it on top of it" {
  var world = World.new(F32(1000) / 500, 1, moths: 0)
  world.add_source(:honeysuckle, vec2(36, -50))
  world.resize(F32(380) / 760)
  expect world.rivals()[0].at == vec2(32, -50)

  world.toggle_rival(:jasmine, covers: [])
  world.move_source(:jasmine, vec2(32, -50))
  run_for(edit world, 1)
  world.resize(F32(1000) / 500)
  expect world.rivals().map(rival => rival.at) == [vec2(36, -50), vec2(32, -50)]
}

// ---- A paused picture comes back exactly ----

test "whatever came before a pause, each window shows the same sources every time that it's back" (
  start: (u8, (u8, u8), (u8, u8)),
  steps: List<(Meddling, Bool)>,
  shapes: List<u8>,
) {
  set_time_limit(3m)
  var world = street_with_baskets(start.0, start.1, start.2), aspect = shape_of(start.0)
  for (meddling, is_paused) in steps {
    meddle(edit world, meddling)
    if meddling is :resize(shape) { aspect = shape_of(shape) }
    if not is_paused { world.tick() }
  }

  var seen: List<(F32, List<Source>)> = [(aspect, world.sources)]
  for shape in shapes[..min(shapes.size, 4)] + [0] {
    world.resize(shape_of(shape))
    seen.push((shape_of(shape), world.sources))
  }

  for (again, sources) in seen.reversed() + seen {
    world.resize(again)
    expect world.sources == sources
  }
}

test "a paused source that's gliding stays as it is in a window that has room for it" {
  var world = World.new(1.6, 1, moths: 0)
  world.nudge_grate(vec2(8, 0))
  world.tick()
  before = copy world.sources
  world.resize(2)
  expect world.sources == before and before[0].at != before[0].goal
}

test "a gliding source comes back mid-glide, if all that happened meanwhile was undone" {
  var world = World.new(1.6, 1, moths: 0)
  world.nudge_grate(vec2(8, 0))
  world.tick()
  before = copy world.sources
  world.resize(0.5)
  for _ in 0..2 { world.toggle_rival(:jasmine, covers: []) }
  world.resize(1.6)
  expect world.sources == before and before[0].at != before[0].goal
}

// ---- A button or a key hangs a basket in the clear ----

test "a basket is hung in its usual place if that's clear, and else in the nearest that is" {
  (cover, expected) = each(
    (Cover { low_uv: vec2(0.2, 0), high_uv: vec2(1, 0.3) }, vec2(-80, -56)),
    (Cover { low_uv: vec2(0, 0), high_uv: vec2(0.25, 0.5) }, vec2(-80, -42)),
    (Cover { low_uv: vec2(0, 0), high_uv: vec2(0.25, 0.75) }, vec2(-44, -56)),
    (Cover { low_uv: vec2(0, 0), high_uv: vec2(1, 1) }, vec2(-80, -56)),
  )
  var world = World.new(2, 1, moths: 0)
  world.toggle_rival(:honeysuckle, covers: [cover])
  expect (world.rivals()[0].at - expected).length() < 0.001
}

test "wherever the viewer has put one basket, a key doesn't hang the other on top of it" (
  x: i8,
  y: i8,
) {
  var world = World.new(1, 1, moths: 0)
  world.add_source(:honeysuckle, vec2(5, -33) + vec2(F32(x), F32(y)) / 8)
  world.toggle_rival(:jasmine, covers: [])
  expect spacing(world.sources[1].at, world.sources[2].at) >= 1
}
