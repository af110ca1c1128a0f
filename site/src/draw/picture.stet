// Draws a World, from far to near.
import browser
import gpu
import graphics { Extent, Frame, RenderPass, Sampler, Texture }
import shading { Camera2d, black, gray, transparent }
import ../spotlight { Spotlight }
import ../street
import ../world { World }
import ./exposure { Exposure }
import ./film
import ./houses
import ./lamps
import ./moths
import ./props
import ./road
import ./sky
import ./specks
import ./thread
import ./wisps

const with_mipmaps = Sampler { repeats: false }

pub data CanvasSize { width: Extent, height: Extent }

// A texture can't be empty, so an empty canvas counts as one pixel.
pub fn CanvasSize.of(canvas: HTMLCanvasElement) -> CanvasSize {
  CanvasSize { width: max(canvas.width, 1), height: max(canvas.height, 1) }
}

pub fn CanvasSize.aspect(self) -> F32 { F32(@width) / F32(@height) }

// What's kept on the GPU from frame to frame. `town` is as large as the canvas.
pub type Picture {
  town: Texture,
  exposure: Exposure,
  swarm: gpu.Buffer<moths.Sprite>,
  steam: List<wisps.Weave> = [],
  steam_ticks: Int = -1,
}

pub fn Picture.new(size: CanvasSize, world: World) -> Picture {
  Picture {
    town: paint_town(size, world.view),
    exposure: Exposure.new(size.width, size.height, world.view),
    swarm: moths.sprites(world.moths),
  }
}

// The exposure keeps its old plate until the next tick, so a paused picture is never cropped or
// blurred by the windows that it passes through.
pub fn Picture.resize(edit self, size: CanvasSize, view: Camera2d) {
  @town = paint_town(size, view)
}

// Call this after each of the world's ticks, so that the tracks have no gaps at any frame rate.
pub fn Picture.record(edit self, world: World) {
  @swarm = moths.sprites(world.moths)
  @exposure.fit(@town.width, @town.height, world.view)
  @exposure.record(@swarm)
}

pub fn Picture.clear_exposure(edit self) { @exposure.clear() }

pub fn Picture.fits(self, size: CanvasSize) -> Bool {
  @town.width == size.width and @town.height == size.height
}

// The buildings and lamps never move, so they're painted once, on a clear background.
fn paint_town(size: CanvasSize, view: Camera2d) -> Texture {
  graphics.create_texture_by_drawing(
    size.width,
    size.height,
    transparent,
    sampler: with_mipmaps,
    draw: (edit pass) => {
      pass.camera = view
      pass.fill_with_alpha(:alpha, pixel => {
        at = pixel.position_2d()
        sky.far_town_color.with_alpha(if at.y < street.doorstep_y { sky.far_town(at) } else { 0 })
      })

      pass.draw_quads(
        gpu.Buffer.of(houses.row(view)),
        :alpha,
        house => house.quad(),
        (pixel, house) => house.color_at(pixel.position_2d()),
      )
      pass.fill_with_alpha(:premultiplied, pixel => lamps.color_at(pixel.position_2d()))
    },
  )
}

// `lag` is how many seconds the picture is behind the last tick, which keeps motion smooth between
// ticks.
pub fn Picture.draw(
  edit self,
  canvas: HTMLCanvasElement,
  world: World,
  spotlight: Spotlight?,
  lag: F32,
) {
  // The steam only has to be sent to the GPU again if it has moved.
  if replace(edit @steam_ticks, world.ticks) != world.ticks { @steam = wisps.weave(world.plumes) }
  for edit weave in @steam { weave.lag = lag }

  var frame = Frame.new(canvas)
  lights = frame.render_to_texture(
    frame.width,
    frame.height,
    transparent,
    (edit pass) => @draw_lights(edit pass, world, spotlight, lag),
    sampler: with_mipmaps,
  )
  scenery = frame.render_to_texture(
    frame.width,
    frame.height,
    transparent,
    (edit pass) => @draw_scenery(edit pass, world, lights, lag),
  )
  glow = film.glow_of(edit frame, lights, world.view)
  frame.render_to_screen(
    black,
    (edit pass) => pass.fill(pixel => film.print(pixel, scenery, lights, glow)),
  )
}

fn Picture.draw_scenery(self, edit pass: RenderPass, world: World, lights: Texture, lag: F32) {
  (view, time) = (world.view, world.time() - lag)
  pass.camera = view
  pass.fill(pixel => {
    (at, town) = (pixel.position_2d(), @town.sample(pixel.uv))
    if town.a == 1 { return town.rgb() }
    behind = if at.y > street.doorstep_y {
      road.color_at(at, view, @town, lights)
    } else {
      sky.color_at(at, view, time)
    }

    behind * (1 - town.a) + town.rgb()
  })

  props.draw(edit pass, world.sources, time)
}

// The swarm is dimmed while one moth is in the spotlight.
fn Picture.draw_lights(self, edit pass: RenderPass, world: World, spotlight: Spotlight?, lag: F32) {
  pass.camera = world.view
  pass.fill(pixel => @exposure.light_at(pixel.position_2d()))
  moths.draw_wings(edit pass, @swarm, world.time() - lag, lag)
  if spotlight is not none { pass.fill_with_alpha(:multiply, _ => gray(0.3).opaque()) }
  for weave in @steam { weave.draw(edit pass) }
  specks.draw(edit pass, world.dust.specks, lag)
  if spotlight is some(lit) { thread.draw(edit pass, lit.track, lag) }
}
