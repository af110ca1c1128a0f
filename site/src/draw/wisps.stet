// Draws a plume as smoke: bright threads, with thin sheets stretched between them.
import gpu
import graphics { RenderPass }
import shading { Rgb, Vec2, exp, smoothstep, white }
import ../plume { Plume, Puff, thread_count }
import ./colors

// `lag` is how many seconds the picture is behind the last tick.
pub fn draw(edit pass: RenderPass, plume: Plume, lag: F32) {
  rows = plume.puffs.size / thread_count
  if rows < 2 { return }
  weave = Weave { puffs: gpu.Buffer.of(plume.puffs), lag, color: colors.of_steam(plume.scent) }
  weave.draw_sheets(edit pass, rows)
  weave.draw_threads(edit pass, rows)
}

type Weave { puffs: gpu.Buffer<Puff>, lag: F32, color: Rgb }

// Past either end of a thread, it's the puff at that end.
fn Weave.puff(self, row: Int, thread: Int) -> Puff {
  puffs = @puffs.items()
  puffs[row.clamp(0, puffs.size / thread_count - 1) * thread_count + thread]
}

fn Weave.place(self, row: Int, thread: Int) -> Vec2 {
  puff = @puff(row, thread)
  puff.at - puff.velocity * @lag
}

fn Weave.along(self, row: Int, thread: Int) -> Vec2 {
  @place(row + 1, thread) - @place(row - 1, thread)
}

// New steam is nearly white, and shows even between breaths. The outer threads are the faintest.
fn Weave.light(self, row: Int, thread: Int) -> Rgb {
  puff = @puff(row, thread)
  feather = smoothstep(-0.7, 2.5, F32(min(thread, thread_count - 1 - thread)))
  heat = exp(-puff.age * 1.3)
  @color.mix(white, heat * 0.2)
    * ((puff.strength() + heat * 0.3) * smoothstep(0, 0.2, puff.age) * feather)
}

// A sheet is brightest where it's folded on itself, which is what makes it look like smoke.
fn Weave.draw_sheets(self, edit pass: RenderPass, rows: Size) {
  camera = pass.camera
  pass.draw(
    :triangle_strip,
    rows * 2,
    thread_count - 1,
    :add,
    (corner, sheet) => {
      (row, thread) = (corner / 2, sheet + corner % 2)
      width = (@place(row, sheet + 1) - @place(row, sheet)).length()
      thinning =
        smoothstep(11, 1, width) * smoothstep(7, 2, @along(row, thread).length()) / (1 + width)
      (camera.project(@place(row, thread)), @light(row, thread) * (thinning * 0.4))
    },
    (_, light, _) => light.opaque(),
  )
}

data Strand { side: F32, light: Rgb }

// A thread spreads as it ages, and fades where it's stretched.
fn Weave.draw_threads(self, edit pass: RenderPass, rows: Size) {
  camera = pass.camera
  pass.draw(
    :triangle_strip,
    rows * 2,
    thread_count,
    :add,
    (corner, thread) => {
      (row, side) = (corner / 2, F32(corner % 2) * 2 - 1)
      (puff, along) = (@puff(row, thread), @along(row, thread))
      edge = @place(row, thread)
        + along.normalize_or_zero().perpendicular() * (side * (0.14 + puff.age * 0.035))
      thinning = smoothstep(7, 1, along.length()) / (1 + puff.age * 0.15)
      (camera.project(edge), Strand { side, light: @light(row, thread) * (thinning * 0.22) })
    },
    (_, strand, _) => strand.light.with_alpha(smoothstep(1, 0, strand.side.abs())),
  )
}
