// The long exposure: a plate that gathers the moths' light tick by tick, and slowly forgets it.
import gpu
import graphics { Extent, Sampler, Texture }
import shading { Camera2d, Rgb, Vec2, black, exp, gray, transparent }
import ../street { tick_seconds }
import ./moths { Sprite }

// A track fades to about a third in this many seconds.
const memory_seconds: F32 = 20

// The plate has 16-bit colors, which a single tick's fading would hardly change.
const ticks_per_fade = 5

pub type Exposure { plate: Texture, view: Camera2d, ticks: Int = 0 }

pub fn Exposure.new(width: Extent, height: Extent, view: Camera2d) -> Exposure {
  sampler = Sampler { repeats: false, mipmaps: false }
  Exposure {
    plate: graphics.create_texture_by_drawing(
      width,
      height,
      transparent,
      (edit _) => {},
      sampler: sampler,
    ),
    view,
  }
}

// Moves the tracks to a plate that suits this window, unless they're on one already.
pub fn Exposure.fit(edit self, width: Extent, height: Extent, view: Camera2d) {
  if (@plate.width, @plate.height) == (width, height) and @view == view { return }
  fitted = Exposure { ..Exposure.new(width, height, view), ticks: @ticks }
  fitted.plate.redraw(none, (edit pass) => {
    pass.camera = view
    pass.fill(pixel => @gathered_at(pixel.position_2d()))
  })

  self = fitted
}

pub fn Exposure.clear(edit self) {
  @plate.redraw(transparent, (edit _) => {})
}

pub fn Exposure.record(edit self, swarm: gpu.Buffer<Sprite>) {
  @ticks += 1
  kept = exp(-F32(ticks_per_fade) * tick_seconds / memory_seconds)
  @plate.redraw(none, (edit pass) => {
    pass.camera = @view
    if @ticks % ticks_per_fade == 0 { pass.fill_with_alpha(:multiply, _ => gray(kept).opaque()) }
    moths.draw_stitches(edit pass, swarm, @view.size.y / F32(@plate.height))
  })
}

// Where many tracks cross, the plate is held back, so that it doesn't outshine the steam.
pub fn Exposure.light_at(self, place: Vec2) -> Rgb {
  light = @gathered_at(place)
  light / (1 + (light.r + light.g + light.b) * 0.35)
}

fn Exposure.gathered_at(self, place: Vec2) -> Rgb {
  uv = street.uv_of(@view, place)
  if (uv - 0.5).max_abs_component() > 0.5 { black } else { @plate.sample(uv).rgb() }
}
