// Measures how much of the window the words and controls take up.
import page { Rect }
import shading { vec2 }
import ./arrangement { Cover }

// The style sheet keeps room in `.figures` for all three scents, and in `.card-room` for a card.
pub const parts: List<Text> = ["main > header", ".figures", ".card-room", ".toolbar"]

// All that they cover now or may come to cover in this window.
pub fn covers() -> List<Cover> {
  window = page.rect("canvas") else panic("the street is always there")
  parts.filter_map(part => page.rect(part)).map(box => cover_of(box, window))
}

pub fn cover_of(box: Rect, window: Rect) -> Cover {
  (low, size) = (vec2(F32(box.x), F32(box.y)), vec2(F32(box.width), F32(box.height)))
  whole = vec2(F32(window.width), F32(window.height))
  Cover { low_uv: low / whole, high_uv: (low + size) / whole }
}
