// The page: it ticks the world at a steady rate, and draws it on each frame.
import browser
import gpu
import graphics
import ./draw/picture { Picture }
import ./street { ticks_per_second }
import ./world { World }

// A hidden tab gets no frames, and a slow one gets few, so a frame only catches up by this much.
const most_ticks_per_frame = 4.0

// The shutter opens this long before the first frame, so that it already has tracks.
const head_start_ticks = 5 * ticks_per_second

var screen: HTMLCanvasElement? = none
var has_gpu: Bool? = none

// A browser may take its GPU away, as after a long sleep, and then have none for a while.
task find_gpu {
  loop {
    @has_gpu = await gpu.start()
    if @has_gpu == true {
      await gpu.lost()
      @has_gpu = none
    }

    await sleep(2s)
  }
}

task play {
  run while @has_gpu == true and @screen is some(canvas)

  var last_frame = await Window.next_frame(), ticks_due = 0.0
  graphics.resize_to_display(canvas)
  var world = World.new(aspect_of(canvas), 1)
  var picture = Picture.new(canvas, world)
  for _ in 0..head_start_ticks {
    world.tick()
    picture.record(world)
  }

  loop {
    now = await Window.next_frame()
    ticks_due += min((now - last_frame) / 1000.0 * F64(ticks_per_second), most_ticks_per_frame)
    last_frame = now

    graphics.resize_to_display(canvas)
    if not picture.fits(canvas) {
      world.resize(aspect_of(canvas))
      picture = Picture.new(canvas, world)
    }

    while ticks_due >= 1.0 {
      world.tick()
      picture.record(world)
      ticks_due -= 1.0
    }

    picture.draw(canvas, world, F32(1.0 - ticks_due) * street.tick_seconds)
  }
}

fn aspect_of(canvas: HTMLCanvasElement) -> F32 { F32(canvas.width) / F32(max(canvas.height, 1)) }

view Page() {
  <main>
    <canvas role="img" aria-label="A street at night." on.mount={@screen = element}></canvas>
    if @has_gpu == false { <p>"This page needs WebGPU."</p> }
  </main>
}
