// Shapes and textures that several shaders share. A shape is given as the distance to its outline,
// which is negative inside it.
import shading { Vec2, noise, random, saturate, smoothstep, vec2 }

pub fn box(at: Vec2, half_size: Vec2) -> F32 {
  outside = at.abs() - half_size
  max(outside.x, outside.y)
}

pub fn line(at: Vec2, from: Vec2, to: Vec2) -> F32 {
  along = saturate((at - from).dot(to - from) / max((to - from).length_squared(), 1e-6))
  (at - from.mix(to, along)).length()
}

// How much of a pixel a shape covers. The edge is about a pixel wide on a laptop.
pub fn cover(distance: F32) -> F32 { smoothstep(0.06, -0.06, distance) }

// A random number from 0 to 1 for the unit square that this point is in.
pub fn cell_random(at: Vec2) -> F32 {
  (column, row) = (at.x.floor().to_int_clamped(-9999, 9999), at.y.floor().to_int_clamped(-999, 999))
  random(column * 2003 + row)
}

// Noise at three scales. Rotating by a long vector also scales, and hides the noise's grid.
pub fn billows(at: Vec2) -> F32 {
  noise(at) * 0.57 + noise(at.rotate(vec2(1.7, 1.2))) * 0.29 + noise(at.rotate(vec2(1.9, 4))) * 0.14
}

// Each six vertices make a square of two triangles, from (-1, -1) to (1, 1). Thousands of squares
// are quicker to draw this way than as instances.
pub fn corner(vertex: Int) -> Vec2 {
  vec2(if vertex % 2 == 0 { -1 } else { 1 }, if vertex % 6 is 2 | 4 | 5 { 1 } else { -1 })
}
