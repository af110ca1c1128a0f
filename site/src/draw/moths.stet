// Draws the moths, and the stitch of light that each one leaves in a tick.
import gpu
import graphics { RenderPass }
import shading { Rgb, Vec2, modulo, sin, smoothstep, vec2 }
import ../moth { Moth }
import ../street { tick_seconds }
import ./colors
import ./shapes

// What the GPU needs of a moth. `shine` is from 0 to 1, and `light` is the color of its track.
pub data Sprite { at: Vec2, velocity: Vec2, light: Rgb, shine: F32 }

const stitch_radius: F32 = 0.14

// `at` runs from (-1, -1) to (1, 1) across a moth or a stitch.
data Patch { at: Vec2, light: Rgb }

// If thousands of tracks were equally bright they'd make a fog. So a few moths catch the light, and
// can be told apart against the fine web that the rest weave.
pub fn sprites(moths: [Moth]) -> gpu.Buffer<Sprite> {
  gpu.Buffer.of(List.filled_by(moths.size, k => Sprite {
    at: moths[k].at,
    velocity: moths[k].velocity,
    light: light_of(moths[k]),
    shine: 1 / (1 + (F32(k) / 45).powi(2)),
  }))
}

// A moth is brightest as it surges, and dims with each sweep that finds nothing.
fn light_of(moth: Moth) -> Rgb {
  search = moth.mind.search
  scent = search.trail else return colors.moonlit * 0.02
  if search.is_surging() { return colors.of_surge(scent) }
  colors.of_sweep(scent).mix(colors.moonlit * 0.06, smoothstep(1, 6, F32(search.sweeps)))
}

// Draws a patch of light for each moth. `place` says where one corner of it goes, and `shape` how
// much of the light shows at a point inside.
fn draw_patches(
  edit pass: RenderPass,
  swarm: gpu.Buffer<Sprite>,
  place: pure fn(Sprite, Vec2) -> (Vec2, Rgb),
  shape: pure fn(Vec2) -> F32,
) {
  camera = pass.camera
  pass.draw(
    :triangles,
    swarm.size * 6,
    1,
    :add,
    (vertex, _) => {
      corner = shapes.corner(vertex)
      (at, light) = place(swarm.items()[vertex / 6], corner)
      (camera.project(at), Patch { at: corner, light })
    },
    (_, patch, _) => patch.light.with_alpha(shape(vec2(patch.at.x, patch.at.y.abs()))),
  )
}

// On a small screen a stitch is drawn wider and fainter, so that it can't slip between the pixels.
pub fn draw_stitches(edit pass: RenderPass, swarm: gpu.Buffer<Sprite>, pixel_size: F32) {
  radius = max(stitch_radius, pixel_size * 1.1)
  draw_patches(edit pass, swarm, (moth, corner) => {
    aside = moth.velocity.normalize_or_zero().perpendicular() * (corner.y * radius)
    at = moth.at + moth.velocity * (tick_seconds * (corner.x - 1) / 2) + aside
    (at, moth.light * ((moth.shine.powi(2) * 1.2 + 0.003) * stitch_radius / radius))
  }, stitch)
}

// Half of a stitch, which swells and thins with the beat of the wings.
fn stitch(at: Vec2) -> F32 { smoothstep(1.1 - at.x * at.x * 0.5, 0, at.y) }

pub fn draw_wings(edit pass: RenderPass, swarm: gpu.Buffer<Sprite>, time: F32, lag: F32) {
  draw_patches(edit pass, swarm, (moth, corner) => {
    heading = (moth.velocity + vec2(0, -0.01)).normalize_or_zero()
    beat = 0.72 + 0.28 * sin(modulo(time, 20) * 47.124 + moth.shine.ln() * 900)
    offset = (corner * vec2(1, beat)).rotate(heading) * (0.3 + moth.shine.sqrt() * 0.7)
    light = (moth.light + colors.moonlit * 0.05) * (0.55 + moth.shine * 1.5)
    (moth.at - moth.velocity * lag + offset, light)
  }, wings)
}

// Half of a moth, whose head is toward x: a swept forewing, a fainter hindwing and the body.
fn wings(at: Vec2) -> F32 {
  forewing = max(
    max(at.x - 0.3 - at.y * (0.75 - at.y * 0.6), at.y * 0.1 - at.x - 0.12),
    at.y - 0.85 - at.x * 0.3,
  )
  hindwing = (at - vec2(-0.3, 0.28)).length() - 0.27
  body = shapes.line(at, vec2(0.45, 0), vec2(-0.6, 0)) - 0.08
  max(smoothstep(0.07, -0.07, min(forewing, body)), smoothstep(0.07, -0.07, hindwing) * 0.45)
}
