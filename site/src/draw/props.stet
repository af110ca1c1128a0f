// Draws the sources. Their colors are premultiplied, so that they can both cover and glow.
import gpu
import graphics { RenderPass }
import shading { Quad, Rgba, Vec2, exp, fract, noise, rgb, smoothstep, vec2 }
import ../source { Source }
import ./colors
import ./shapes { cover }

pub fn draw(edit pass: RenderPass, sources: [Source], time: F32) {
  pass.draw_quads(
    gpu.Buffer.of(sources.filter(source => source.scent == :violet)),
    :premultiplied,
    source => Quad.square(source.at, 14),
    (pixel, source) => grate(pixel.position_2d() - source.at, time),
  )
}

// A round iron grate, seen from a low angle and lit from below.
fn grate(at: Vec2, time: F32) -> Rgba {
  flat = vec2(at.x, at.y * 2.7)
  radius = flat.length()
  slots =
    cover(max((fract(flat.x / 0.95) - 0.5).abs() - 0.22, max(radius - 3.9, 0.25 - flat.y.abs())))
  rim = cover((radius - 4.7).abs() - 0.22) * (1 - flat.y * 0.13)
  violet = colors.of_steam(:violet)
  below = violet * (0.9 + noise(flat * 0.5 + vec2(0, time * 1.3)) * 2.2) * (1.2 - radius * 0.2)
  iron = rgb(0.004, 0.004, 0.008) + (violet + 0.3) * (rim * 0.06)
  solid = cover(radius - 5.1)
  spill = violet * (0.1 * exp(-radius / 4) * smoothstep(14, 8, radius))
  (iron.mix(below, slots) * solid + spill * (1 - solid * 0.7)).with_alpha(solid)
}
