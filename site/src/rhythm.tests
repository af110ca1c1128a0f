// How each source breathes, as the street runs.
import shading { vec2 }
import ./helpers { run_for }
import ./plume
import ./scent { Scent }
import ./world { World, just_before_midnight, clear_violet_steam, senses_at }

// Whether the source gave off any steam in the latest tick.
fn has_breathed(world: World, scent: Scent) -> Bool {
  puffs = world.plumes[Int(scent)].puffs
  puffs[puffs.size - plume.strand_count..].any(puff => puff.strength() > 0)
}

fn breathing_for(edit world: World, scent: Scent, ticks: Int) -> List<Bool> {
  List.filled_by(ticks, _ => {
    world.tick()
    has_breathed(world, scent)
  })
}

fn breath_and_rest(rest: Int) -> List<Bool> { List.filled(15, true) + List.filled(rest, false) }

fn rhythms_in(world: World) -> List<Rhythm> { world.sources.map(source => source.rhythm) }

// ---- Choosing a rhythm ----

test "Pulsing begins with its steam, and choosing it again in the 20th tick changes nothing" {
  var world = World.new(1.6, 1, moths: 0)
  world.choose_rhythm(:violet, :pulsing)
  var seen = breathing_for(edit world, :violet, 19)
  world.choose_rhythm(:violet, :pulsing)
  seen += breathing_for(edit world, :violet, 41)
  expect seen == breath_and_rest(30) + breath_and_rest(0)
}

test "a new rhythm begins with its steam in the middle of a rest, and old steam drifts on" {
  var world = World.new(1.6, 1, moths: 0)
  world.choose_rhythm(:violet, :slow)
  run_for(edit world, 1)
  var twin = copy world
  world.choose_rhythm(:violet, :pulsing)
  expect breathing_for(edit world, :violet, 45) == breath_and_rest(30)
  _ = breathing_for(edit twin, :violet, 45)
  (puffs, twins) = (world.plumes[0].puffs, twin.plumes[0].puffs)
  expect puffs.filter(puff => puff.age > 1.49) == twins.filter(puff => puff.age > 1.49)
}

test "the grate's rhythms go round in order, and only the newest basket's follow its key" {
  var world = World.new(1.6, 1, moths: 0)
  world.next_basket_rhythm()
  expect rhythms_in(world) == [:natural]

  world.toggle_rival(:jasmine, covers: [])
  world.toggle_rival(:honeysuckle, covers: [])
  for expected in [Rhythm.steady, Rhythm.pulsing, Rhythm.slow, Rhythm.natural] {
    world.next_grate_rhythm()
    expect rhythms_in(world) == [expected, :natural, :natural]
  }

  world.next_basket_rhythm()
  expect rhythms_in(world) == [:natural, :natural, :steady]
}

test "a basket that's hung again is Natural, and the moths remember what they learned of it" {
  var world = World.new(1.6, 1, moths: 200)
  world.toggle_rival(:honeysuckle, covers: [])
  world.next_basket_rhythm()
  run_for(edit world, 10)
  learned = world.moths.map(moth => moth.mind.search.usual_gaps)
  expect learned.count(gaps => gaps[1] != gaps[2]) > 10

  world.toggle_rival(:honeysuckle, covers: [])
  world.toggle_rival(:honeysuckle, covers: [])
  expect rhythms_in(world) == [:natural, :natural]
  expect world.moths.map(moth => moth.mind.search.usual_gaps) == learned
}

// ---- A source keeps to its rhythm ----

test "each source keeps its rhythm's time from the moment that it's chosen, even if it's new" {
  scent = each(Scent.violet, Scent.honeysuckle, Scent.jasmine)
  (chosen, rest) = each((Rhythm.steady, 0), (Rhythm.pulsing, 30), (Rhythm.slow, 60))
  var world = World.new(1.6, 1, moths: 0)
  world.toggle_rival(scent, covers: [])
  world.choose_rhythm(scent, chosen)
  for _ in 0..3 {
    expect breathing_for(edit world, scent, 15 + rest) == breath_and_rest(rest)
  }
}

test "a rhythm keeps time through years, midnight, a move and a new window" {
  var world = just_before_midnight(each(1, 14, 10_000), :slow)
  var seen = breathing_for(edit world, :violet, 20)
  world.move_source(:violet, vec2(30, -8))
  world.resize(0.6)
  seen += breathing_for(edit world, :violet, 130)
  expect seen == breath_and_rest(60) + breath_and_rest(60)
}

test "hanging a basket and taking it down leaves the other sources' rhythms alone" {
  var world = World.new(1.6, 1, moths: 0), grate = List<Int>(), jasmine = List<Int>()
  world.toggle_rival(:jasmine, covers: [])
  world.choose_rhythm(:violet, :slow)
  world.choose_rhythm(:jasmine, :pulsing)
  for tick in 1..=150 {
    world.tick()
    if has_breathed(world, :violet) { grate.push(tick) }
    if has_breathed(world, :jasmine) { jasmine.push(tick) }
    if tick is 20 | 50 { world.toggle_rival(:honeysuckle, covers: []) }
  }

  expect grate == [1, 76].flat_map(first => List.filled_by(15, k => first + k))
  expect jasmine == [1, 46, 91, 136].flat_map(first => List.filled_by(15, k => first + k))
}

test "in ten minutes, neither the grate's rhythm nor a basket's slips by a tick" {
  set_time_limit(4m)
  (chosen, round) = each((Rhythm.slow, 75), (Rhythm.pulsing, 45))
  var world = World.new(1, 1, moths: 0)
  for scent in Scent.all {
    world.toggle_rival(scent, covers: [])
    world.choose_rhythm(scent, chosen)
  }

  for tick in 0..18_000 {
    world.tick()
    for scent in Scent.all { expect has_breathed(world, scent) == (tick % round < 15) }
  }

  expect world.sources.map(source => source.is_resting()) == [true, true, true]
  world.tick()
  expect world.sources.all(source => source.beat() == 0 and has_breathed(world, source.scent))
}

// ---- What there is to smell ----

test "Steady steam has no breaks in it, however far it has gone" {
  var world = World.new(1.6, 1, moths: 0)
  world.choose_rhythm(:violet, :steady)
  run_for(edit world, 15)
  expect world.plumes[0].puffs.all(puff => puff.age > 5 or puff.strength() > 0.99)
  expect world.plumes[0].puffs.all(puff => puff.age > 13 or puff.strength() > 0)
}

test "between breaths the air has no smell, but a moth that touches the grate lands and drinks" {
  var world = World.new(1.6, 1, moths: 300), landed = Set<Int>(), drank = Set<Int>()
  run_for(edit world, 8)
  world.choose_rhythm(:violet, :pulsing)
  for _ in 0..15 { world.tick() }

  // With the old steam gone, all that's in the air is what the grate gives off as it rests.
  clear_violet_steam(edit world)
  for _ in 0..30 {
    before = copy world.moths
    world.tick()
    for puff in world.plumes[0].puffs {
      senses = senses_at(world, puff.at, 0.0001)
      expect senses.whiff == senses.nectar
    }

    for k, moth in before {
      now = world.moths[k].mind
      if moth.mind.activity == :searching and (moth.at - world.sources[0].at).length() < 4.3 {
        expect now.activity == :drinking
      }

      if moth.mind.activity == :searching and now.activity == :drinking { landed.add(k) }
      if landed.has(k) and now.tank.drunk > moth.mind.tank.drunk { drank.add(k) }
    }
  }

  expect drank.size > 0
}
