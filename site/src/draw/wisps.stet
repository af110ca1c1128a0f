// Draws a plume as smoke: bright strands, with thin sheets stretched between them.
import gpu
import graphics { RenderPass }
import shading { Camera2d, Rgb, Vec2, Vec4, exp, smoothstep, white }
import ../plume { Plume, Puff, strand_count }
import ./colors

// A plume's puffs on the GPU. `lag` is how many seconds the picture is behind them.
pub type Weave { puffs: gpu.Buffer<Puff>, color: Rgb, pub lag: F32 = 0 }

// It takes two rows of puffs to draw anything.
pub fn weave(plumes: [Plume]) -> List<Weave> {
  plumes.filter_map(plume => if plume.puffs.size < 2 * strand_count {
    none
  } else {
    Weave { puffs: gpu.Buffer.of(plume.puffs), color: colors.of_steam(plume.scent) }
  })
}

pub fn Weave.draw(self, edit pass: RenderPass) {
  (camera, corners) = (pass.camera, @puffs.size / strand_count * 2)
  pass.draw(
    :triangle_strip,
    corners,
    strand_count - 1,
    :add,
    (corner, sheet) => @sheet_corner(corner, sheet, camera),
    (_, light, _) => light.opaque(),
  )
  pass.draw(
    :triangle_strip,
    corners,
    strand_count,
    :add,
    (corner, strand) => @strand_corner(corner, strand, camera),
    (_, point, _) => point.light.with_alpha(smoothstep(1, 0, point.side.abs())),
  )
}

// Past either end of a strand, it's the puff at that end.
fn Weave.puff(self, row: Int, strand: Int) -> Puff {
  puffs = @puffs.items()
  puffs[row.clamp(0, puffs.size / strand_count - 1) * strand_count + strand]
}

fn Weave.place(self, row: Int, strand: Int) -> Vec2 {
  puff = @puff(row, strand)
  puff.at - puff.velocity * @lag
}

fn Weave.along(self, row: Int, strand: Int) -> Vec2 {
  @place(row + 1, strand) - @place(row - 1, strand)
}

// New steam is nearly white. The outer strands are the faintest.
fn Weave.light(self, row: Int, strand: Int) -> Rgb {
  puff = @puff(row, strand)
  feather = smoothstep(-0.7, 2.5, F32(min(strand, strand_count - 1 - strand)))
  heat = exp(-puff.age * 1.3)
  @color.mix(white, heat * 0.2) * (puff.strength() * smoothstep(0, 0.2, puff.age) * feather)
}

// A sheet is brightest where it's folded on itself, which is what makes it look like smoke.
fn Weave.sheet_corner(self, corner: Int, sheet: Int, camera: Camera2d) -> (Vec4, Rgb) {
  (row, strand) = (corner / 2, sheet + corner % 2)
  width = (@place(row, sheet + 1) - @place(row, sheet)).length()
  stretch = @along(row, strand).length()
  thinning = smoothstep(11, 1, width) * smoothstep(7, 2, stretch) / (1 + width)
  (camera.project(@place(row, strand)), @light(row, strand) * (thinning * 0.4))
}

// `side` runs from -1 to 1 across a strand.
data StrandPoint { side: F32, light: Rgb }

// A strand spreads as it ages, and fades where it's stretched.
fn Weave.strand_corner(self, corner: Int, strand: Int, camera: Camera2d) -> (Vec4, StrandPoint) {
  (row, side) = (corner / 2, F32(corner % 2) * 2 - 1)
  (age, along) = (@puff(row, strand).age, @along(row, strand))
  aside = along.normalize_or_zero().perpendicular() * (side * (0.14 + age * 0.035))
  thinning = smoothstep(7, 1, along.length()) / (1 + age * 0.15)
  point = StrandPoint { side, light: @light(row, strand) * (thinning * 0.22) }
  (camera.project(@place(row, strand) + aside), point)
}
