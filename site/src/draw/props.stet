// Draws the sources. Their colors are premultiplied, so that they can both cover and glow.
import gpu
import graphics { RenderPass }
import shading {
  Quad, Rgb, Rgba, Vec2, cos, direction, exp, fract, noise, random, rgb, sin, smoothstep, vec2,
}
import ../source { Source }
import ./colors
import ./shapes { cover, line }

pub fn draw(edit pass: RenderPass, sources: [Source], time: F32) {
  pass.draw_quads(
    gpu.Buffer.of(sources.filter(source => source.scent == :violet)),
    :premultiplied,
    source => Quad.square(source.at, 14),
    (pixel, source) => grate(pixel.position_2d() - source.at, time),
  )

  rivals = sources.filter(source => source.scent != :violet)
  if rivals.is_empty() { return }
  pass.draw_quads(
    gpu.Buffer.of(rivals),
    :premultiplied,
    source => Quad.rectangle(vec2(source.at.x, source.at.y - 140), vec2(20, 304), 0),
    (pixel, source) => hanging(pixel.position_2d(), source, time),
  )
}

// A round iron grate, seen from a low angle and lit from below.
fn grate(at: Vec2, time: F32) -> Rgba {
  flat = vec2(at.x, at.y * 2.7)
  radius = flat.length()
  slots =
    cover(max((fract(flat.x / 0.95) - 0.5).abs() - 0.22, max(radius - 3.9, 0.25 - flat.y.abs())))
  rim = cover((radius - 4.7).abs() - 0.22) * (1 - flat.y * 0.13)
  violet = colors.of_steam(:violet)
  below = violet * (0.9 + noise(flat * 0.5 + vec2(0, time * 1.3)) * 2.2) * (1.2 - radius * 0.2)
  iron = rgb(0.004, 0.004, 0.008) + (violet + 0.3) * (rim * 0.06)
  solid = cover(radius - 5.1)
  spill = violet * (0.1 * exp(-radius / 4) * smoothstep(14, 8, radius))
  (iron.mix(below, slots) * solid + spill * (1 - solid * 0.7)).with_alpha(solid)
}

const blossom_count = 15

// A basket of flowers on a cord from above the window. It fades in as it's hung.
fn hanging(place: Vec2, source: Source, time: F32) -> Rgba {
  swing = sin(time * 1.3 + source.goal.y) * 0.05
    + shading.tanh((source.goal.x - source.at.x) * 0.05) * 0.5
  at = (place - source.at + vec2(0, 8)).rotate(direction(-swing)) - vec2(0, 8)
  cord = cover(max((place.x - source.at.x).abs() - 0.06, place.y - source.at.y + 8))
  chains = cover(line(vec2(at.x.abs(), at.y), vec2(0, -8), vec2(3.1, 1)) - 0.05)
  tint = colors.of_steam(source.scent)
  var color = (tint * 0.03 + 0.03).opaque() * max(cord, chains)
  if at.length() < 9 {
    color = over(basket(at, tint), color)
    color = over(leaves(at, tint, time), color)
    for k in 0..blossom_count { color = over(blossom(at, k, tint), color) }
  }

  color * smoothstep(0, 0.4, source.age)
}

fn over(front: Rgba, back: Rgba) -> Rgba { front + back * (1 - front.a) }

fn basket(at: Vec2, tint: Rgb) -> Rgba {
  weave = 0.6 + 0.4 * sin(at.x * 7) * sin(at.y * 9)
  wicker = (rgb(0.05, 0.028, 0.015) + tint * 0.06) * (weave * exp(1 - at.y * 0.7))
  wicker.opaque() * cover(max((at - vec2(0, 1)).length() - 3.2, 1 - at.y))
}

// A mound of leaves, and tendrils that trail over the rim.
fn leaves(at: Vec2, tint: Rgb, time: F32) -> Rgba {
  rustle = noise(at * 2.2)
  mound = (at * vec2(1, 1.8)).length() - 3.3 - rustle * 1.3
  x = at.x.abs() + sin(at.y * 1.1 + time + at.x) * 0.25
  tendril = max((x - 3.4).abs() - rustle * 0.45, (at.y - 3.4 - at.x * 0.35).abs() - 2.8)
  (rgb(0.006, 0.03, 0.012) + tint * 0.03).opaque().times(shading.gray(0.4 + rustle).opaque())
    * cover(min(mound, tendril))
}

// The blossoms have five petals each, and are spread as a sunflower's seeds are.
fn blossom(at: Vec2, number: Int, tint: Rgb) -> Rgba {
  center = direction(F32(number) * 2.4) * (F32(number) + 0.5).sqrt() * vec2(0.95, 0.55)
  (offset, size) = (at - center, 0.5 + random(number) * 0.25)
  petals = size * (0.8 + 0.2 * cos(offset.y.atan2(offset.x + 1e-4) * 5 + F32(number)))
  ((tint + 0.25) * (1.3 - offset.length() / size * 0.9)).opaque() * cover(offset.length() - petals)
}
