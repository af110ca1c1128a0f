// What the tests of several rules share.
import shading { vec2 }
import ./rhythm { Rhythm }
import ./scent { Scent }
import ./spotlight { Spotlight }
import ./street { ticks_per_second }
import ./world { World }

pub fn run_for(edit world: World, seconds: Int) {
  for _ in 0..seconds * ticks_per_second { world.tick() }
}

pub fn play(edit world: World, edit spotlight: Spotlight, ticks: Int) {
  for _ in 0..ticks {
    world.tick()
    spotlight.tick(world)
  }
}

// A window's width over its height, with about as many upright ones as not. They go from the
// tallest that the street can be drawn to, to the widest, and the two ends are past those limits.
pub fn shape_of(drawn: u8) -> F32 {
  match drawn {
    0 => 0
    255 => 8
    else => 0.25 + (F32(drawn) / 117).powi(2)
  }
}

pub type Meddling =
  | stir(i8, i8, i8, i8)
  | move(Scent, i8, i8)
  | toggle(Scent)
  | choose(Scent, Rhythm)
  | gust
  | resize(u8)

pub fn meddle(edit world: World, meddling: Meddling) {
  match meddling {
    :stir(x, y, across, down) => world.stir(vec2(F32(x), F32(y)), vec2(F32(across), F32(down)))
    :move(scent, x, y) => world.move_source(scent, vec2(F32(x), F32(y)))
    :toggle(scent) => world.toggle_rival(scent, covers: [])
    :choose(scent, chosen) => world.choose_rhythm(scent, chosen)
    :gust => world.gust()
    :resize(shape) => world.resize(shape_of(shape))
  }
}

pub fn mean(values: [F32]) -> F32 {
  expect values.size > 200
  values.sum() / F32(values.size)
}
