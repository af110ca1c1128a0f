// Draws a World, from far to near.
import browser
import gpu
import graphics { Frame, RenderPass, Sampler, Texture }
import shading { Camera2d, black, transparent }
import ../street
import ../world { World }
import ./film
import ./houses
import ./lamps
import ./props
import ./road
import ./sky
import ./wisps

// What's kept on the GPU from frame to frame. It suits one size of canvas.
pub type Picture { town: Texture }

pub fn Picture.new(canvas: HTMLCanvasElement, world: World) -> Picture {
  Picture { town: paint_town(max(canvas.width, 1), max(canvas.height, 1), world.view) }
}

pub fn Picture.fits(self, canvas: HTMLCanvasElement) -> Bool {
  @town.width == max(canvas.width, 1) and @town.height == max(canvas.height, 1)
}

// The buildings and lamps never move, so they're painted once, on a clear background.
fn paint_town(width: graphics.Extent, height: graphics.Extent, view: Camera2d) -> Texture {
  graphics.create_texture_by_drawing(
    width,
    height,
    transparent,
    sampler: Sampler { repeats: false },
    draw: (edit pass) => {
      pass.camera = view
      pass.fill_with_alpha(:alpha, pixel => {
        at = pixel.position_2d()
        sky.far_town_color.with_alpha(if at.y < street.doorstep_y { sky.far_town(at) } else { 0 })
      })

      pass.draw_quads(
        gpu.Buffer.of(houses.row(view)),
        :alpha,
        house => house.quad(),
        (pixel, house) => house.color_at(pixel.position_2d()),
      )
      pass.fill_with_alpha(:premultiplied, pixel => lamps.color_at(pixel.position_2d()))
    },
  )
}

// `lag` is how many seconds the picture is behind the last tick, which keeps motion smooth between
// ticks.
pub fn Picture.draw(self, canvas: HTMLCanvasElement, world: World, lag: F32) {
  var frame = Frame.new(canvas)
  (view, time) = (world.view, world.time())
  scenery = frame.render_to_texture(frame.width, frame.height, transparent, (edit pass) => {
    pass.camera = view
    @draw_street(edit pass, view, time)
    props.draw(edit pass, world.sources, time)
  })

  lights = frame.render_to_texture(
    frame.width,
    frame.height,
    transparent,
    (edit pass) => {
      pass.camera = view
      for plume in world.plumes { wisps.draw(edit pass, plume, lag) }
    },
    sampler: Sampler { repeats: false },
  )

  glow = film.glow_of(edit frame, lights, view)
  frame.render_to_screen(black, (edit pass) => pass.fill(pixel => {
    film.print(
      scenery.sample(pixel.uv).rgb(),
      lights.sample(pixel.uv).rgb(),
      glow.sample(pixel.uv).rgb(),
      pixel,
    )
  }))
}

fn Picture.draw_street(self, edit pass: RenderPass, view: Camera2d, time: F32) {
  pass.fill(pixel => {
    (at, town) = (pixel.position_2d(), @town.sample(pixel.uv))
    if town.a == 1 { return town.rgb() }
    behind = if at.y > street.doorstep_y {
      road.color_at(at, view, @town)
    } else {
      sky.color_at(at, view, time)
    }

    behind * (1 - town.a) + town.rgb()
  })
}
