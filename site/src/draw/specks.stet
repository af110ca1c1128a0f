// Draws the dust as short streaks along the wind.
import gpu
import graphics { RenderPass }
import shading { Quad, smoothstep }
import ../dust { Speck, speck_life }
import ./colors

pub fn draw(edit pass: RenderPass, specks: [Speck], lag: F32) {
  if specks.is_empty() { return }
  pass.draw_quads(
    gpu.Buffer.of(specks),
    :add,
    speck => Quad.stroke(
      speck.at - speck.velocity * (lag + 0.16),
      speck.at - speck.velocity * lag,
      0.16,
    ),
    (pixel, speck) => {
      fade = smoothstep(0, 0.15, speck.age) * smoothstep(speck_life, 0.3, speck.age)
      colors.moonlit.with_alpha(
        fade * pixel.uv.x * smoothstep(0.5, 0, (pixel.uv.y - 0.5).abs()) * 0.6
      )
    },
  )
}
