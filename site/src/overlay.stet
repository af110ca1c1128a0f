// Measures how much of the window the words and controls take up.
import page { Rect }
import shading { vec2 }
import ./arrangement { Cover }

// The rooms that the style sheet keeps for them. `.figures` has room for all three scents, and
// `.card-room` for a card, even while they're empty.
pub const rooms: List<Text> = ["main > header", ".figures", ".card-room", ".toolbar"]

// All that they cover now or may come to cover in this window.
pub fn covers() -> List<Cover> {
  window = page.rect("canvas") else panic("the street is always there")
  rooms.filter_map(room => page.rect(room)).map(box => cover_of(box, window))
}

pub fn cover_of(box: Rect, window: Rect) -> Cover {
  (low, size) = (vec2(F32(box.x), F32(box.y)), vec2(F32(box.width), F32(box.height)))
  whole = vec2(F32(window.width), F32(window.height))
  Cover { low_uv: low / whole, high_uv: (low + size) / whole }
}
