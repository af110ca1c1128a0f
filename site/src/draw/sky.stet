// The night sky, and the far roofs of the town against it.
import shading { Camera2d, Rgb, Vec2, exp, fract, noise, rgb, sin, smoothstep, vec2 }
import ./shapes { billows, box, cell_random, cover }

const zenith = rgb(0.0015, 0.002, 0.009)
const horizon = rgb(0.009, 0.018, 0.046)
const moonlight = rgb(0.62, 0.72, 0.9)
const moon_radius: F32 = 3.4

pub fn color_at(at: Vec2, view: Camera2d, time: F32) -> Rgb {
  from_moon = at - vec2(view.size.x * -0.14, -45 - view.size.y * 0.4)
  halo = exp(-from_moon.length() / 9)
  clear = zenith.mix(horizon, exp(min(at.y + 52, 0) / 20)) + moonlight * (
    stars(at, time) * smoothstep(3.4, 9, from_moon.length()) + moon(from_moon) + halo * 0.035
  )
  cloud = smoothstep(0.5, 0.8, billows(vec2(at.x * 0.022 - time * 0.008, at.y * 0.11)))
  clear.mix(horizon * 0.6 + moonlight * (halo * 0.14), cloud * 0.8)
}

fn moon(at: Vec2) -> F32 {
  sunlit = smoothstep(-0.25, 0.45, (at - vec2(1.5, -0.8)).length() - moon_radius)
  cover(at.length() - moon_radius) * (0.008 + sunlit * (1.1 + noise(at * 1.2)))
}

// Each square of sky has one star, and most are too faint to see.
fn stars(at: Vec2, time: F32) -> F32 {
  luck = cell_random(at / 3)
  place = vec2(fract(luck * 57), fract(luck * 913)) * 0.8 + 0.1
  twinkle = 0.75 + 0.25 * sin(time * 1.7 + luck * 400)
  smoothstep(0.05, 0, ((at / 3).map(fract) - place).length()) * luck.powi(14) * twinkle
}

// How much of this pixel the far roofs and the church spire cover.
pub fn far_town(at: Vec2) -> F32 {
  ridge = -53 - cell_random(vec2(at.x / 7, 0)) * 8
  roofs = ridge + min((fract(at.x / 7) - 0.5).abs() * 6, 2) - at.y
  from_tower = at - vec2(-31, -64)
  tower = box(from_tower - vec2(0, 6), vec2(2.3, 9))
  belfry = box(vec2(from_tower.x.abs() - 0.85, from_tower.y), vec2(0.35, 1.2))
  spire = max(from_tower.x.abs() - (from_tower.y + 16) * 0.15, from_tower.y + 3)
  cover(min(roofs, max(min(tower, spire), -belfry)))
}

pub const far_town_color = rgb(0.004, 0.008, 0.023)
