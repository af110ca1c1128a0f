// The last steps of a frame, which make the lights glow and turn amounts of light into colors.
import graphics { Fragment, Frame, Texture }
import shading { Camera2d, Rgb, black, direction, exp, gray, log2, sqrt, transparent, vec2 }
import ./shapes

const glow_samples = 24
const glow_radius: F32 = 9

// Turning by this much each time spreads samples evenly around a point.
const golden_angle: F32 = 2.4

// A small, blurred copy of the lights, which have to have mipmaps.
pub fn glow_of(edit frame: Frame, lights: Texture, view: Camera2d) -> Texture {
  pixels_per_unit = F32(lights.height) / view.size.y
  frame.render_to_texture(256, 256, transparent, (edit pass) => pass.fill(pixel => {
    var sum = black
    for k in 0..glow_samples {
      distance = (F32(k) + 0.5) / F32(glow_samples) * glow_radius
      nearby = pixel.uv + direction(F32(k) * golden_angle) * distance / view.size
      sum += lights.sample(nearby, log2(pixels_per_unit * (0.8 + distance * 0.35))).rgb()
    }

    sum / F32(glow_samples)
  }))
}

// The glow hangs in the air, and also lights the walls and stones behind it.
pub fn print(pixel: Fragment, scenery: Texture, lights: Texture, glow: Texture) -> Rgb {
  behind = scenery.sample(pixel.uv).rgb()
  haze = glow.sample(pixel.uv).rgb() * (behind.min(gray(0.02)) * 14 + 0.18)
  light = behind + haze + lights.sample(pixel.uv).rgb()
  vignette = 1.1 - (pixel.uv - vec2(0.5, 0.5)).length_squared() * 0.9

  // Bright colors bleach toward white, and a little grain keeps the dark sky from showing bands.
  bleach = (light.r + light.g + light.b).powi(2) * 0.008
  grain = 0.96 + shapes.cell_random(vec2(pixel.x, pixel.y % 997)) * 0.08
  (light + bleach).map(amount => 1 - exp(-amount * vignette * grain * 1.2))
}
