// The shape of the tracks that the whole swarm leaves.
import shading { vec2 }
import ./helpers { mean, run_for }
import ./scent { Scent }
import ./source { Source }
import ./street { ticks_per_second }
import ./world { World }

// The mean width of the first sweeps that moths make between these distances from the grate.
fn first_sweep_width(edit world: World, from: F32, to: F32) -> F64 {
  var total = 0, count = 0
  for _ in 0..20 * ticks_per_second {
    world.tick()
    for moth in world.moths {
      if moth.mind.search.sweeps == 1 and from < (moth.at - world.sources[0].at).length() < to {
        total += moth.mind.search.width()
        count += 1
      }
    }
  }

  F64(total) / F64(count)
}

// One leg of a zigzag. It ends this far `downwind` of the source, and this far `aside`.
data Leg { width: F32, downwind: F32, aside: F32 }

// The legs that moths fly on this source's trail. A leg ends where the track turns back across the
// breeze, so this measures what the viewer sees, and not what the search meant.
fn zigzag_legs(edit world: World, source: Source) -> List<Leg> {
  var legs = List<Leg>(), crossed = List.filled(world.moths.size, F32(0))
  for _ in 0..30 * ticks_per_second {
    before = copy world.moths
    world.tick()
    along = world.wind.breeze.normalize_or_zero()
    for k, moth in world.moths {
      (step, offset) = (along.cross(moth.at - before[k].at), moth.at - source.at)
      if moth.mind.activity != :searching or moth.mind.search.trail != source.scent {
        crossed[k] = 0
      } else if step * crossed[k] < 0 {
        aside = along.cross(offset).abs()
        legs.push(Leg { width: crossed[k].abs(), downwind: along.dot(offset), aside })
        crossed[k] = step
      } else {
        crossed[k] += step
      }
    }
  }

  legs
}

// ---- They narrow toward a source ----

test "the zigzags narrow toward the grate" {
  var near = World.new(1.6, 1, moths: 300), far = World.new(1.6, 1, moths: 300)
  expect first_sweep_width(edit near, 0, 20) < first_sweep_width(edit far, 50, 200) * 0.85
}

test "the tracks themselves narrow toward the grate, leg by leg and as a band" {
  set_time_limit(3m)
  var world = World.new(1.6, each(u32(1), 2, 3), moths: 600)
  legs = zigzag_legs(edit world, world.sources[0])
  (near, far) = (legs.filter(leg => 0 < leg.downwind < 20), legs.filter(leg => leg.downwind > 50))
  expect mean(near.map(leg => leg.width)) < mean(far.map(leg => leg.width)) * 0.9
  expect mean(near.map(leg => leg.aside)) < mean(far.map(leg => leg.aside)) * 0.6
}

test "the band of tracks narrows toward a rival too" {
  set_time_limit(3m)
  var world = World.new(1.6, 1, moths: 600)
  world.add_source(each(Scent.honeysuckle, Scent.jasmine), vec2(-65, -45))
  run_for(edit world, 8)
  legs = zigzag_legs(edit world, world.rivals()[0])
  (near, far) = (legs.filter(leg => 0 < leg.downwind < 20), legs.filter(leg => leg.downwind > 50))
  expect mean(near.map(leg => leg.aside)) < mean(far.map(leg => leg.aside)) * 0.6
}

// ---- They widen with its rests ----

test "the zigzags after a Slow jasmine are much wider than those after a Steady grate" {
  set_time_limit(3m)
  var world = World.new(1.7777778, 1, moths: 600)
  world.choose_rhythm(:violet, :steady)
  world.toggle_rival(:jasmine, covers: [])
  world.choose_rhythm(:jasmine, :slow)
  run_for(edit world, 60)
  var twin = copy world
  violet = zigzag_legs(edit world, world.sources[0]).map(leg => leg.width)
  jasmine = zigzag_legs(edit twin, twin.rivals()[0]).map(leg => leg.width)
  expect mean(jasmine) > mean(violet) * 1.5
}
