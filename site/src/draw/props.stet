// Draws the sources. Their colors are premultiplied, so that they can both cover and glow.
import gpu
import graphics { RenderPass }
import shading {
  Quad, Rgb, Rgba, Vec2, cos, direction, exp, fract, noise, random, rgb, sin, smoothstep, vec2,
}
import ../source { Source }
import ./colors
import ./shapes { cover, line }

data Prop { source: Source, glow: F32 }

pub fn draw(edit pass: RenderPass, sources: [Source], time: F32) {
  props = sources.map(source => Prop { source, glow: glow_of(source) })
  pass.draw_quads(
    gpu.Buffer.of(props.filter(prop => prop.source.scent == :violet)),
    :premultiplied,
    prop => Quad.square(prop.source.at, 14),
    (pixel, prop) => grate(pixel.position_2d() - prop.source.at, prop.glow, time),
  )

  rivals = props.filter(prop => prop.source.scent != :violet)
  if rivals.is_empty() { return }
  pass.draw_quads(
    gpu.Buffer.of(rivals),
    :premultiplied,
    prop => Quad.rectangle(prop.source.at - vec2(0, 140), vec2(20, 304), 0),
    (pixel, prop) => hanging(pixel.position_2d(), prop.source, prop.glow, time),
  )
}

// A source that never stops breathing out has a glow of 1. One that does flares up with each
// breath, and is down to an ember in between.
fn glow_of(source: Source) -> F32 {
  if source.rhythm.rest_ticks == 0 { return 1 }
  if source.is_resting() { 0.12 } else { 0.12 + sin(source.breath_progress() * 3.14) * 2.4 }
}

// The light in the air around a source.
fn halo(at: Vec2, glow: F32) -> F32 {
  glow * glow * 0.05 * exp(-at.length() / 3) * smoothstep(10, 5, at.length())
}

// A round iron grate, seen from a low angle and lit from below.
fn grate(at: Vec2, glow: F32, time: F32) -> Rgba {
  flat = vec2(at.x, at.y * 2.7)
  radius = flat.length()
  slots =
    cover(max((fract(flat.x / 0.95) - 0.5).abs() - 0.22, max(radius - 3.9, 0.25 - flat.y.abs())))
  rim = cover((radius - 4.7).abs() - 0.22) * (1 - flat.y * 0.13)
  violet = colors.of_steam(:violet) * glow
  below = violet * (0.9 + noise(flat * 0.5 + vec2(0, time * 1.3)) * 2.2) * (1.2 - radius * 0.2)
  iron = rgb(0.004, 0.004, 0.008) + (violet + 0.3) * (rim * 0.06)
  solid = cover(radius - 5.1)
  spill = violet * (0.1 * exp(-radius / 4) * smoothstep(14, 8, radius))
  haze = colors.of_steam(:violet) * halo(at, glow)
  (iron.mix(below, slots) * solid + spill * (1 - solid * 0.7) + haze).with_alpha(solid)
}

const blossom_count = 15

// A basket of flowers on a cord from above the window. It fades in as it's hung.
fn hanging(place: Vec2, source: Source, glow: F32, time: F32) -> Rgba {
  swing = sin(time * 1.3 + source.goal.y) * 0.05
    + shading.tanh((source.goal.x - source.at.x) * 0.05) * 0.5
  at = (place - source.at + vec2(0, 8)).rotate(direction(-swing)) - vec2(0, 8)
  cord = cover(max((place.x - source.at.x).abs() - 0.06, place.y - source.at.y + 8))
  chains = cover(line(vec2(at.x.abs(), at.y), vec2(0, -8), vec2(3.1, 1)) - 0.05)
  tint = colors.of_steam(source.scent)
  var color = (tint * 0.03 + 0.03).opaque() * max(cord, chains)
  if at.length() < 9 {
    color = over(basket(at, tint), color)
    color = over(leaves(at, tint, time), color)
    for k in 0..blossom_count { color = over(blossom(at, k, tint, glow), color) }
  }

  haze = (tint * halo(place - source.at, glow) * 2.5).with_alpha(0)
  (color + haze) * smoothstep(0, 0.4, source.age)
}

fn over(front: Rgba, back: Rgba) -> Rgba { front + back * (1 - front.a) }

fn basket(at: Vec2, tint: Rgb) -> Rgba {
  weave = 0.6 + 0.4 * sin(at.x * 7) * sin(at.y * 9)
  wicker = (rgb(0.05, 0.028, 0.015) + tint * 0.06) * (weave * exp(1 - at.y * 0.7))
  wicker.opaque() * cover(max((at - vec2(0, 1)).length() - 3.2, 1 - at.y))
}

// A mound of leaves, and tendrils that trail over the rim.
fn leaves(at: Vec2, tint: Rgb, time: F32) -> Rgba {
  rustle = noise(at * 2.2)
  mound = (at * vec2(1, 1.8)).length() - 3.3 - rustle * 1.3
  x = at.x.abs() + sin(at.y * 1.1 + time + at.x) * 0.25
  tendril = max((x - 3.4).abs() - rustle * 0.45, (at.y - 3.4 - at.x * 0.35).abs() - 2.8)
  (rgb(0.006, 0.03, 0.012) + tint * 0.03).opaque().times(shading.gray(0.4 + rustle).opaque())
    * cover(min(mound, tendril))
}

// The blossoms have five petals each, and are spread as a sunflower's seeds are.
fn blossom(at: Vec2, number: Int, tint: Rgb, glow: F32) -> Rgba {
  center = direction(F32(number) * 2.4) * (F32(number) + 0.5).sqrt() * vec2(0.95, 0.55)
  (offset, size) = (at - center, 0.5 + random(number) * 0.25)
  petals = size * (0.8 + 0.2 * cos(offset.y.atan2(offset.x + 1e-4) * 5 + F32(number)))
  light = (tint + 0.25) * ((1.3 - offset.length() / size * 0.9) * (0.1 + glow * 0.9))
  light.opaque() * cover(offset.length() - petals)
}
