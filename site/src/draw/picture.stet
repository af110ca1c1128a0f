// Draws a World, from far to near.
import browser
import gpu
import graphics { Frame, RenderPass, Sampler, Texture }
import shading { Camera2d, black, transparent }
import ../street
import ../world { World }
import ./exposure { Exposure }
import ./film
import ./houses
import ./lamps
import ./moths
import ./props
import ./road
import ./sky
import ./specks
import ./wisps

// What's kept on the GPU from frame to frame. It suits one size of canvas.
pub type Picture {
  town: Texture,
  exposure: Exposure,
  swarm: gpu.Buffer<moths.Sprite>,
  steam: List<wisps.Weave> = [],
  steam_ticks: Int = -1,
}

pub fn Picture.new(canvas: HTMLCanvasElement, world: World) -> Picture {
  (width, height) = (max(canvas.width, 1), max(canvas.height, 1))
  Picture {
    town: paint_town(width, height, world.view),
    exposure: Exposure.new(width, height, world.view),
    swarm: moths.sprites(world.moths),
  }
}

// Call this after each of the world's ticks, so that the tracks have no gaps at any frame rate.
pub fn Picture.record(edit self, world: World) {
  @swarm = moths.sprites(world.moths)
  @exposure.record(@swarm)
}

pub fn Picture.clear_exposure(edit self) { @exposure.clear() }

pub fn Picture.fits(self, canvas: HTMLCanvasElement) -> Bool {
  @town.width == max(canvas.width, 1) and @town.height == max(canvas.height, 1)
}

// The buildings and lamps never move, so they're painted once, on a clear background.
fn paint_town(width: graphics.Extent, height: graphics.Extent, view: Camera2d) -> Texture {
  graphics.create_texture_by_drawing(
    width,
    height,
    transparent,
    sampler: Sampler { repeats: false },
    draw: (edit pass) => {
      pass.camera = view
      pass.fill_with_alpha(:alpha, pixel => {
        at = pixel.position_2d()
        sky.far_town_color.with_alpha(if at.y < street.doorstep_y { sky.far_town(at) } else { 0 })
      })

      pass.draw_quads(
        gpu.Buffer.of(houses.row(view)),
        :alpha,
        house => house.quad(),
        (pixel, house) => house.color_at(pixel.position_2d()),
      )
      pass.fill_with_alpha(:premultiplied, pixel => lamps.color_at(pixel.position_2d()))
    },
  )
}

// `lag` is how many seconds the picture is behind the last tick, which keeps motion smooth between
// ticks.
pub fn Picture.draw(edit self, canvas: HTMLCanvasElement, world: World, lag: F32) {
  // The steam only has to be sent to the GPU again if it has moved.
  if replace(edit @steam_ticks, world.ticks) != world.ticks { @steam = wisps.weave(world.plumes) }
  for edit weave in @steam { weave.lag = lag }

  var frame = Frame.new(canvas)
  (view, time) = (world.view, world.time())
  scenery = frame.render_to_texture(frame.width, frame.height, transparent, (edit pass) => {
    pass.camera = view
    @draw_street(edit pass, view, time)
    props.draw(edit pass, world.sources, time)
  })

  lights = frame.render_to_texture(
    frame.width,
    frame.height,
    transparent,
    (edit pass) => {
      pass.camera = view
      pass.fill(pixel => @exposure.light_at(pixel.uv))
      for weave in @steam { weave.draw(edit pass) }
      specks.draw(edit pass, world.dust.specks, lag)
      moths.draw_wings(edit pass, @swarm, time - lag, lag)
    },
    sampler: Sampler { repeats: false },
  )

  glow = film.glow_of(edit frame, lights, view)
  frame.render_to_screen(black, (edit pass) => pass.fill(pixel => {
    film.print(
      scenery.sample(pixel.uv).rgb(),
      lights.sample(pixel.uv).rgb(),
      glow.sample(pixel.uv).rgb(),
      pixel,
    )
  }))
}

fn Picture.draw_street(self, edit pass: RenderPass, view: Camera2d, time: F32) {
  pass.fill(pixel => {
    (at, town) = (pixel.position_2d(), @town.sample(pixel.uv))
    if town.a == 1 { return town.rgb() }
    behind = if at.y > street.doorstep_y {
      road.color_at(at, view, @town)
    } else {
      sky.color_at(at, view, time)
    }

    behind * (1 - town.a) + town.rgb()
  })
}
