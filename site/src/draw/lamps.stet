// The street lamps, which stand at even spaces along the pavement. No moth takes any notice of
// them.
import shading { Rgb, Rgba, Vec2, exp, modulo, rgb, vec2 }
import ../street { curb_y }
import ./shapes { box, cover }

const spacing: F32 = 66
const first_x: F32 = 1
const height: F32 = 17
const flame = rgb(1, 0.56, 0.22)
const iron = rgb(0.003, 0.003, 0.006)

// Where this place is from the nearest lamp's flame.
fn from_flame(at: Vec2) -> Vec2 {
  vec2(modulo(at.x - first_x + spacing / 2, spacing) - spacing / 2, at.y - (curb_y - 1 - height))
}

// The light that falls on a wall behind the lamps.
pub fn light_at(at: Vec2) -> Rgb { flame * (0.2 * exp(-from_flame(at).length() / 4.5)) }

// The pools of light on the ground, which is seen from a low angle.
pub fn pool_at(at: Vec2) -> Rgb {
  flame * (0.17 * exp(-((from_flame(at) - vec2(0, height + 1)) * vec2(1, 2.6)).length() / 7.5))
}

// The color is premultiplied, so that the halo can add light without covering anything.
pub fn color_at(place: Vec2) -> Rgba {
  at = from_flame(place)
  lantern = box(at, vec2(0.95 - at.y * 0.22, 1.3))
  cap = box(at + vec2(0, 2), vec2((at.y + 2.75) * 0.95, 0.7))
  base = box(at - vec2(0, height - 1.6), vec2(0.36 + (at.y - height + 3) * 0.05, 1.6))
  post = box(at - vec2(0, height / 2), vec2(0.17, height / 2))
  crossbar = box(at - vec2(0, 2.6), vec2(1.1, 0.08))
  solid = cover(min(min(lantern, cap), min(min(base, post), crossbar)))
  panes = cover(max(lantern + 0.14, 0.05 - (at.x.abs() - 0.42 + at.y * 0.1).abs()))
  glare = panes * (0.5 + 4 * exp(-at.length() * 2.4)) + 0.12 * exp(-at.length() / 2)
  (iron * solid + flame * glare).with_alpha(solid)
}
