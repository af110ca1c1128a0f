// The swarm in its street. Rhythms, zigzags, placing and Hunt again have files of their own.
import shading { vec2 }
import ./helpers { Meddling, mean, meddle, run_for }
import ./mind { Activity }

// These four reach into a World, for this file's tests and for rhythm.tests.
pub fn senses_at(world: World, at: Vec2, threshold: F32) -> Senses {
  world.air.senses_at(at, threshold)
}

pub fn clear_violet_steam(edit world: World) { world.plumes[0] = Plume.new(:violet) }

// The street as it would be after running this long. Adding up a source's age stops at 2^20.
fn left_on_for(days: Int) -> World {
  var world = World.new(1.6, 1, moths: 0)
  world.ticks = days * ticks_per_day
  world.sources[0].age = min(F32(world.ticks) * tick_seconds + 8, 1_048_576)
  world
}

// The grate has had this rhythm for all of those days, and the clock starts again in 40 ticks.
pub fn just_before_midnight(days: Int, chosen: Rhythm) -> World {
  var world = left_on_for(days)
  world.choose_rhythm(:violet, chosen)
  world.sources[0].rhythm_ticks = world.ticks
  world.ticks -= 40
  world
}

// Runs two worlds side by side. Each moth has to be exactly the same in both, until it follows this
// scent in either. Returns how many never did.
fn count_untouched(edit one: World, edit other: World, scent: Scent) -> Int {
  var has_smelled = List.filled(one.moths.size, false)
  for _ in 0..8 * ticks_per_second {
    one.tick()
    other.tick()
    for k, moth in one.moths {
      twin = other.moths[k]
      if moth.mind.search.trail == scent or twin.mind.search.trail == scent {
        has_smelled[k] = true
      }

      if not has_smelled[k] { expect moth == twin }
    }
  }

  has_smelled.count(smelled => not smelled)
}

fn smells_nothing(moth: Moth, world: World) -> Bool {
  world.air.senses_at(moth.at, moth.threshold).whiff is none
}

// How many times the middle strand of the steam thickens from a gap into a wisp.
fn breaths_in(steam: Plume) -> Int {
  is_thick = steam.puffs.chunks(plume.strand_count).map(row => row[6].thickness > 0.5)
  List
    .filled_by(is_thick.size - 1, k => is_thick[k + 1] and not is_thick[k])
    .count(begins => begins)
}

// Where each moth is, to a thousandth of a unit, and its fuel, boiled down to one number.
fn fingerprint(moths: [Moth]) -> u32 {
  var hash: u32 = 0
  for moth in moths {
    (x, y) = ((moth.at.x * 1000).to_int_clamped(), (moth.at.y * 1000).to_int_clamped())
    for part in [x, y, moth.mind.tank.drunk, moth.mind.tank.burned] {
      hash = hash *% 31 +% u32.wrap(part)
    }
  }

  hash
}

// ---- A moth never steers by a source that it hasn't smelled ----

test "where the grate is makes no difference to a moth until it has smelled it" {
  seed = each(u32(1), 2)
  var one = World.new(1.6, seed, moths: 300), other = World.new(1.6, seed, moths: 300)
  other.sources[0].move_to(vec2(10, -8))
  expect 50 < count_untouched(edit one, edit other, :violet) < 250
}

test "a rival makes no difference to a moth until it has smelled it" {
  rival = each(Scent.honeysuckle, Scent.jasmine)
  var one = World.new(1.6, 1, moths: 300), other = World.new(1.6, 1, moths: 300)
  other.toggle_rival(rival, covers: [])
  expect 50 < count_untouched(edit one, edit other, rival) < 280
}

test "a rhythm makes no difference to a moth that has smelled and tasted the same" {
  var one = World.new(1.6, 1, moths: 300)
  run_for(edit one, 5)
  var other = copy one, has_differed = List.filled(300, false), had_whiffs = Set<Int>()
  other.choose_rhythm(:violet, each(Rhythm.slow, Rhythm.pulsing, Rhythm.steady))
  for _ in 0..10 * ticks_per_second {
    before = copy one.moths
    one.tick()
    other.tick()
    for k, moth in before {
      senses = one.air.senses_at(moth.at, moth.threshold)
      if senses != other.air.senses_at(moth.at, moth.threshold) { has_differed[k] = true }
      if has_differed[k] { continue }
      expect one.moths[k] == other.moths[k]
      if senses.whiff is not none { had_whiffs.add(k) }
    }
  }

  expect 30 < has_differed.count(differed => differed) < 270 and had_whiffs.size > 30
}

// The twins share their moths again before each tick, so this reaches those that have smelled
// something before, and those that are old enough to have run dry.
test "whatever a moth is doing, sources that it can't smell now make no difference to it" {
  set_time_limit(3m)
  var one = World.new(1.6, 1, moths: 200), other = World.new(1.6, 1, moths: 200)
  other.move_source(:violet, vec2(10, -8))
  other.toggle_rival(:jasmine, covers: [])
  var compared = Set<Activity>()
  for _ in 0..70 * ticks_per_second {
    before = copy one.moths
    other.moths = before
    one.tick()
    other.tick()
    for k, moth in before {
      if smells_nothing(moth, one) and smells_nothing(moth, other) {
        expect one.moths[k] == other.moths[k]
        compared.add(moth.mind.activity)
      }
    }
  }

  expect Activity.all.all(activity => compared.has(activity))
}

test "whatever the viewer does, the moths stay in bounds and keep their rules" (
  steps: List<Meddling>,
) {
  set_time_limit(3m)
  var world = World.new(1, 1, moths: 40)
  for meddling in steps {
    before = copy world.moths
    meddle(edit world, meddling)
    expect world.moths == before
    world.tick()
    bounds = street.bounds_around(world.view)
    for k, moth in world.moths {
      expect (street.uv_of(bounds, moth.at) - 0.5).max_abs_component() <= 0.5001
      (whiff, search) = (world.air.senses_at(before[k].at, moth.threshold).whiff, moth.mind.search)
      expect search.trail is none or [whiff, before[k].mind.search.trail].has(search.trail)
      expect whiff is none or search.width() == 0
    }
  }
}

// ---- Moths find the sources, and feed ----

test "many moths find the grate, and far fewer blunder onto it without its steam" {
  var world = World.new(1.6, 1, moths: 300), steamless = World.new(1.6, 1, moths: 300)
  var fed = Set<Int>(), lucky = Set<Int>()
  for _ in 0..20 * ticks_per_second {
    world.tick()
    clear_violet_steam(edit steamless)
    steamless.tick()
    for k in 0..300 {
      if world.moths[k].mind.activity == :drinking { fed.add(k) }
      if steamless.moths[k].mind.activity == :drinking { lucky.add(k) }
    }
  }

  expect fed.size > 60 and fed.size > lucky.size * 3
}

test "after the breeze is turned, old moths surge and sweep by the new one, and find the grate" {
  set_time_limit(3m)
  var world = World.new(1.6, 1, moths: 300)
  run_for(edit world, 40)
  world.lean_breeze(-1)
  world.move_source(:violet, vec2(50, -15))
  run_for(edit world, 15)

  var surges = List<F32>(), sweeps = List<F32>(), fed = Set<Int>()
  for _ in 0..20 * ticks_per_second {
    world.tick()
    along = world.wind.breeze.normalize_or_zero()
    expect along.x < -0.6
    for k, moth in world.moths {
      if moth.mind.activity == :drinking {
        fed.add(k)
      } else if moth.mind.search.is_surging() {
        surges.push(-along.dot(moth.velocity))
      } else if moth.mind.search.sweeps >= 3 {
        sweeps.push(along.cross(moth.velocity).abs())
      }
    }
  }

  expect mean(surges) > 8 and mean(sweeps) > 16 and fed.size > 60
}

test "a rival feeds moths while it hangs, and is forgotten once it's taken down" {
  var world = World.new(1.6, 1, moths: 500)
  world.toggle_rival(:honeysuckle, covers: [])
  run_for(edit world, 15)
  suitors = world.moths.filter(moth => moth.mind.search.trail == :honeysuckle)
  expect suitors.size > 20 and suitors.any(moth => moth.mind.activity == :drinking)

  world.toggle_rival(:honeysuckle, covers: [])
  world.toggle_rival(:violet, covers: [])
  run_for(edit world, 30)
  expect world.sources.map(source => source.scent) == [Scent.violet]
  expect world.moths.all(moth => moth.mind.search.trail != :honeysuckle)
}

test "where two baskets overlap, a moth tastes the one that was hung first" {
  (first, second) = each((Scent.jasmine, Scent.honeysuckle), (Scent.honeysuckle, Scent.jasmine))
  var world = World.new(1.6, 1, moths: 0)
  world.add_source(first, vec2(0, -60))
  world.add_source(second, vec2(3, -60))
  world.tick()
  expect senses_at(world, vec2(3, -60), 1).nectar == first
  expect senses_at(world, vec2(6, -60), 1).nectar == second
}

// A drinking moth creeps upwind, so one that lands near the far side can slip off.
test "nine meals in ten go on until the moth is full" {
  var world = World.new(1.6, each(u32(1), 2), moths: 300), meals = List<Bool>()
  for _ in 0..30 * ticks_per_second {
    before = copy world.moths
    world.tick()
    for k, moth in world.moths {
      if before[k].mind.activity == :drinking and moth.mind.activity != :drinking {
        meals.push(moth.mind.tank.is_full())
      }
    }
  }

  expect meals.size > 100 and meals.count(is_full => is_full) * 10 >= meals.size * 9
}

// ---- The wind and the air suit any window ----

test "the breeze rises from the start, however wide the window is" {
  var world = World.new(each(F32(0), 3.56, 5, 9, 800), 1, moths: 0)
  expect world.wind.lean.to_degrees().round() <= 72
  for _ in 0..60 * ticks_per_second {
    world.tick()
    expect world.wind.breeze.y < -1
  }
}

test "the breeze and a stirred gust blow on through any change of window" {
  var world = World.new(1.6, 1, moths: 0), calm = copy world
  world.stir(vec2(0, -50), vec2(0, 8))
  (breeze, aspect) = (copy world.wind.breeze, each(F32(0.2), 0.5, 1.6, 1.61, 6))
  world.resize(aspect)
  calm.resize(aspect)
  expect world.wind.breeze == breeze
  expect world.wind.at(vec2(0, -50)).y > calm.wind.at(vec2(0, -50)).y + 5
}

test "in a wider window, steam is smelled where there was no street before" {
  var world = World.new(0.5, 1, moths: 0)
  world.resize(2.4)
  world.move_source(:violet, vec2(70, -15))
  run_for(edit world, 4)
  thick = world.plumes[0].puffs.filter(puff => puff.strength() > 0.9 and puff.at.x > 60)
  expect thick.size > 100 and thick.all(puff => world.air.senses_at(puff.at, 0.5).whiff == :violet)
}

// ---- The street can be left running ----

test "five minutes on, the swarm is still hunting" {
  set_time_limit(3m)
  var world = World.new(1.6, 1, moths: 200)
  run_for(edit world, 300)
  expect world.moths.count(moth => moth.mind.search.trail is not none) > 30
  expect world.moths.count(moth => moth.mind.activity is :spent | :sipping) < 20
  expect world.moths.all(moth => moth.mind.tank.drunk > 3000)
}

test "however long the street has run, its clock keeps pace and its steam breathes" {
  var world = left_on_for(each(0, 1, 4, 7, 14, 30, 365, 10_000))
  for _ in 0..15 * ticks_per_second {
    before = world.time()
    world.tick()
    expect (world.time() - before).is_near(tick_seconds, 0.008)
  }

  expect 3 <= breaths_in(world.plumes[0]) <= 12
}

// ---- Recorded flights, which show any change at all to how a moth flies ----

test "with the grate as it starts, every moth ends a minute with its recorded place and fuel" {
  set_time_limit(3m)
  (aspect, recorded) = each((F32(1.6), u32(2_818_205_763)), (F32(0.5), u32(4_057_561_213)))
  var world = World.new(aspect, 1, moths: 300)
  run_for(edit world, 60)
  expect fingerprint(world.moths) == recorded
}

test "with rivals, rhythms and a gust, every moth ends a minute with its recorded place and fuel" {
  set_time_limit(3m)
  var world = World.new(1.6, 1, moths: 300)
  for (scent, chosen) in [(Scent.honeysuckle, Rhythm.pulsing), (Scent.jasmine, Rhythm.slow)] {
    world.toggle_rival(scent, covers: [])
    world.choose_rhythm(scent, chosen)
  }

  world.gust()
  run_for(edit world, 60)
  expect fingerprint(world.moths) == 2_547_354_177
}
