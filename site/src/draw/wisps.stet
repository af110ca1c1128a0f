// Draws a plume as smoke: bright threads, with thin sheets stretched between them.
import gpu
import graphics { RenderPass }
import shading { Camera2d, Rgb, Vec2, Vec4, exp, smoothstep, white }
import ../plume { Plume, Puff, thread_count }
import ./colors

// A plume's puffs on the GPU. `lag` is how many seconds the picture is behind them.
pub type Weave { puffs: gpu.Buffer<Puff>, color: Rgb, pub lag: F32 = 0 }

// It takes two rows of puffs to draw anything.
pub fn weave(plumes: [Plume]) -> List<Weave> {
  plumes.filter_map(plume => if plume.puffs.size < 2 * thread_count {
    none
  } else {
    Weave { puffs: gpu.Buffer.of(plume.puffs), color: colors.of_steam(plume.scent) }
  })
}

pub fn Weave.draw(self, edit pass: RenderPass) {
  (camera, corners) = (pass.camera, @puffs.size / thread_count * 2)
  pass.draw(
    :triangle_strip,
    corners,
    thread_count - 1,
    :add,
    (corner, sheet) => @sheet_corner(corner, sheet, camera),
    (_, light, _) => light.opaque(),
  )
  pass.draw(
    :triangle_strip,
    corners,
    thread_count,
    :add,
    (corner, thread) => @thread_corner(corner, thread, camera),
    (_, strand, _) => strand.light.with_alpha(smoothstep(1, 0, strand.side.abs())),
  )
}

// Past either end of a thread, it's the puff at that end.
fn Weave.puff(self, row: Int, thread: Int) -> Puff {
  puffs = @puffs.items()
  puffs[row.clamp(0, puffs.size / thread_count - 1) * thread_count + thread]
}

fn Weave.place(self, row: Int, thread: Int) -> Vec2 {
  puff = @puff(row, thread)
  puff.at - puff.velocity * @lag
}

fn Weave.along(self, row: Int, thread: Int) -> Vec2 {
  @place(row + 1, thread) - @place(row - 1, thread)
}

// New steam is nearly white. The outer threads are the faintest.
fn Weave.light(self, row: Int, thread: Int) -> Rgb {
  puff = @puff(row, thread)
  feather = smoothstep(-0.7, 2.5, F32(min(thread, thread_count - 1 - thread)))
  heat = exp(-puff.age * 1.3)
  @color.mix(white, heat * 0.2) * (puff.strength() * smoothstep(0, 0.2, puff.age) * feather)
}

// A sheet is brightest where it's folded on itself, which is what makes it look like smoke.
fn Weave.sheet_corner(self, corner: Int, sheet: Int, camera: Camera2d) -> (Vec4, Rgb) {
  (row, thread) = (corner / 2, sheet + corner % 2)
  width = (@place(row, sheet + 1) - @place(row, sheet)).length()
  stretch = @along(row, thread).length()
  thinning = smoothstep(11, 1, width) * smoothstep(7, 2, stretch) / (1 + width)
  (camera.project(@place(row, thread)), @light(row, thread) * (thinning * 0.4))
}

// `side` runs from -1 to 1 across a thread.
data Strand { side: F32, light: Rgb }

// A thread spreads as it ages, and fades where it's stretched.
fn Weave.thread_corner(self, corner: Int, thread: Int, camera: Camera2d) -> (Vec4, Strand) {
  (row, side) = (corner / 2, F32(corner % 2) * 2 - 1)
  (age, along) = (@puff(row, thread).age, @along(row, thread))
  aside = along.normalize_or_zero().perpendicular() * (side * (0.14 + age * 0.035))
  thinning = smoothstep(7, 1, along.length()) / (1 + age * 0.15)
  strand = Strand { side, light: @light(row, thread) * (thinning * 0.22) }
  (camera.project(@place(row, thread) + aside), strand)
}
