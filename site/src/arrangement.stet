// Finds a place for a source that the viewer hasn't placed, or that the window has no room for.
import shading { Camera2d, Vec2, vec2 }
import ./scent { Scent }
import ./source { Source, allowed_place }
import ./street

// A basket, with its chains and tendrils, reaches no further than this from its middle.
const basket_reach = vec2(6, 8)

// A rectangle, without its outline.
pub data Area { low: Vec2, high: Vec2 }

fn Area.has(self, at: Vec2) -> Bool { @low.x < at.x < @high.x and @low.y < at.y < @high.y }

// The places where one basket would overlap another that's here.
fn around_basket(at: Vec2) -> Area {
  Area { low: at - basket_reach * 2, high: at + basket_reach * 2 }
}

// The nearest place to `wanted` where a source may be, and that's in none of these areas. That's
// always straight up, down or across from it, or at a corner where two outlines meet.
fn nearest_clear(scent: Scent, wanted: Vec2, taken: [Area], view: Camera2d) -> Vec2? {
  claim if result is some(at) {
    every area in taken { not area.has(at) }
  }

  corners = [wanted] + taken.flat_map(area => [area.low, area.high])
  corners
    .flat_map(one => corners.map(other => allowed_place(scent, vec2(one.x, other.y), view)))
    .filter(at => not taken.any(area => area.has(at)))
    .min_by(at => (at - wanted).length())
}

// The nearest place to `wanted` where a new basket is clear of the parts of the window that are
// `covered`, and of the other basket. Only a window that's smaller than README.md allows has none.
pub fn place_to_hang(
  scent: Scent,
  wanted: Vec2,
  covered: [Area],
  others: [Source],
  view: Camera2d,
) -> Vec2 {
  behind = covered.map(part => Area {
    low: street.place_at(view, part.low) - basket_reach,
    high: street.place_at(view, part.high) + basket_reach,
  })

  beside = others.flat_map(other => [around_basket(other.goal), around_basket(other.home)])
  nearest_clear(scent, wanted, behind + beside, view) else wanted
}

// Where each source is in a new window: at home, or as near to it as there's room for. None of them
// glides there, since the street may be paused. `was` is how they stood in the old window.
pub fn fit(was: [Source], view: Camera2d) -> List<Source> {
  if was.all(source => source.is_at_home_in(view)) { return was }
  var sources: List<Source> = was
  for edit source in sources {
    source.jump_to(allowed_place(source.scent, source.home, view))
  }

  if sources.size == 3 { keep_apart(edit sources, view) }
  sources
}

// If the window has pushed the two baskets together, the one that's further from home steps aside.
fn keep_apart(edit sources: List<Source>, view: Camera2d) {
  (one, other) = (sources[1], sources[2])
  is_squeezed = one.at - other.at != one.home - other.home
  if not is_squeezed { return }
  (stays, yields) = if one.push() <= other.push() { (one.at, 2) } else { (other.at, 1) }
  edit basket = sources[yields]
  basket.jump_to(
    nearest_clear(basket.scent, basket.at, [around_basket(stays)], view)
      else panic("every window has room for two baskets")
  )
}
