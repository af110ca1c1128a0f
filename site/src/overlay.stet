// Measures how much of the window the words and controls take up.
import page { Rect }
import shading { vec2 }
import ./arrangement { Area }

// The style sheet keeps room in `.figures` for all three scents, and in `.card-room` for a card.
pub const parts: List<Text> = ["main > header", ".figures", ".card-room", ".toolbar"]

// All that they cover now or may come to cover in this window, as `uv`s.
pub fn covered() -> List<Area> {
  window = page.rect("canvas") else panic("the street is always there")
  parts.filter_map(part => page.rect(part)).map(box => area_of(box, window))
}

pub fn area_of(box: Rect, window: Rect) -> Area {
  (low, size) = (vec2(F32(box.x), F32(box.y)), vec2(F32(box.width), F32(box.height)))
  whole = vec2(F32(window.width), F32(window.height))
  Area { low: low / whole, high: (low + size) / whole }
}
