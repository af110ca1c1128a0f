// The wet cobbles and the pavement, which mirror the houses and the steam.
import graphics { Texture }
import shading { Camera2d, Rgb, Vec2, floor, fract, ln, noise, rgb, smoothstep, vec2 }
import ../street { curb_y, doorstep_y }
import ./lamps
import ./shapes { billows, cell_random }

const night_light = rgb(0.008, 0.011, 0.026)

// `stone` is how much light the ground gives back, and `tilt` is how far it bends a reflection.
data Ground { stone: F32, tilt: Vec2 }

pub fn color_at(at: Vec2, view: Camera2d, town: Texture, lights: Texture) -> Rgb {
  is_road = at.y > curb_y
  dry = if is_road { cobbles(at) } else { flagstones(at) }
  puddle = if is_road { smoothstep(0.54, 0.62, billows(at * vec2(0.045, 0.2) + 7)) } else { 0 }
  ripple = vec2(noise(at * vec2(0.5, 3)) - 0.5, 0) * 0.5
  mirrored = vec2(at.x, 2 * doorstep_y - at.y + 2) + dry.tilt.mix(ripple, puddle)
  (uv, blur) = (street.uv_of(view, mirrored), 2.5 - puddle * 1.8)
  reflection = town.sample(uv, blur).rgb() + lights.sample(uv, blur + 0.8).rgb() * 0.45
  (night_light + lamps.pool_at(at)) * (dry.stone * (1 - puddle * 0.6))
    + reflection * (dry.stone * 0.4 * (1 - puddle) + puddle * 0.5)
}

// The rows of stones grow toward the viewer.
fn cobbles(at: Vec2) -> Ground {
  nearness = (at.y + 55) / 55
  row = ln(nearness) * 42 + noise(at * 0.2) * 0.7
  stones = vec2(at.x / nearness / 2.9 + floor(row) * 0.41, row)
  luck = cell_random(stones)
  within = stones.map(fract) * 2 - 1
  dome = smoothstep(1, 0.3, within.x.powi(6) + within.y.powi(4))
  in_gutter = smoothstep(2, 0, at.y - curb_y)
  Ground {
    stone: (0.12 + dome * (0.3 + luck * 0.3 - within.y * 0.22)) * (1 - in_gutter * 0.7),
    tilt: vec2(within.x * 0.9, within.y * 2.5 + luck * 3 - 1.5),
  }
}

fn flagstones(at: Vec2) -> Ground {
  slabs = vec2(at.x / (at.y + 55) * 7, (at.y - doorstep_y) / 1.35)
  joint = smoothstep(0, 0.04, fract(slabs.x)) * smoothstep(0, 0.14, fract(slabs.y))
  curb_face = smoothstep(-0.85, -0.7, at.y - curb_y)
  Ground {
    stone: (0.3 + joint * (0.3 + cell_random(slabs) * 0.15)) * (1 - curb_face * 0.6),
    tilt: vec2(0, noise(at * 2) * 2),
  }
}
