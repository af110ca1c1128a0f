// The street's measurements. Places are measured from the middle of the window's bottom edge, with
// y running down, so everything in sight has a negative y. A landscape window is 100 high.
import shading { Camera2d, Vec2, clamp, vec2 }

// The houses stand on this line. The pavement runs from there to the curb, and then the road.
pub const doorstep_y: F32 = -27
pub const curb_y: F32 = -23.5

// The world moves in ticks, and speeds are in units for each second.
pub const ticks_per_second = 30
pub const tick_seconds: F32 = 1 / F32(ticks_per_second)

pub fn as_seconds(ticks: Int) -> Text { "{(F64(ticks) / F64(ticks_per_second)).to_fixed(2)} s" }

// The part of the street that a window shows. `aspect` is its width over its height. A tall window
// sees more sky, so that there's still room across it for a plume.
pub fn view_for(aspect: F32) -> Camera2d {
  shape = clamp(aspect, 0.25, 5)
  size = vec2(shape, 1) * max(100, 76 / shape)
  Camera2d { top_left: vec2(-size.x / 2, -size.y), size }
}

// The bounds of all that moves are a little past the window, so things come and go out of sight.
pub fn bounds_around(view: Camera2d) -> Camera2d {
  Camera2d { top_left: view.top_left - 10, size: view.size + 20 }
}

// A `uv` runs from (0, 0) at the top left of the window to (1, 1).
pub fn place_at(view: Camera2d, uv: Vec2) -> Vec2 { view.top_left + uv * view.size }

pub fn uv_of(view: Camera2d, at: Vec2) -> Vec2 { (at - view.top_left) / view.size }

expect as_seconds(12) == "0.40 s" and as_seconds(7) == "0.23 s"
expect place_at(view_for(2), vec2(0.75, 0.25)) == vec2(50, -75)
expect uv_of(view_for(0.5), vec2(-19, -38)) == vec2(0.25, 0.75)
