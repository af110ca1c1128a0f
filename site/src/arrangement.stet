// Where the sources are put: where they may be, where they start, and what a new window does to
// them. Places are in street units, unless they're named as `uv`s.
import shading { Camera2d, Vec2, vec2 }
import ./scent { Scent }
import ./source { Source }
import ./street { curb_y }

// A basket, with its chains and tendrils, reaches no further than this from its middle.
const basket_reach = vec2(6, 8)

// A source's middle keeps this far from the window's edges, and from the curb.
const side_margin: F32 = 6
const basket_top_margin: F32 = 10
const basket_curb_margin: F32 = 6
const grate_curb_margin: F32 = 3
const grate_bottom_margin: F32 = 4

// The grate starts this share of the window's width from its middle, and this far up the road.
const grate_start_share: F32 = -0.33
const grate_start_y: F32 = -15

// Where a button or a key hangs each basket while the breeze blows to the right, in shares of the
// window's width and height. The honeysuckle is high on the upwind side, and the jasmine is low.
const honeysuckle_spot = vec2(-0.4, -0.56)
const jasmine_spot = vec2(0.05, -0.33)

// A rectangle of the window that words or controls lie over.
pub data Cover { low_uv: Vec2, high_uv: Vec2 }

// A rectangle of the street that a basket's middle has to keep out of. Its outline is allowed.
data Area { low: Vec2, high: Vec2 }

fn Area.has(self, at: Vec2) -> Bool { @low.x < at.x < @high.x and @low.y < at.y < @high.y }

// The places where a basket would be partly hidden.
fn behind(cover: Cover, view: Camera2d) -> Area {
  Area {
    low: street.place_at(view, cover.low_uv) - basket_reach,
    high: street.place_at(view, cover.high_uv) + basket_reach,
  }
}

// The places where one basket would overlap another that's here.
fn around_basket(at: Vec2) -> Area {
  Area { low: at - basket_reach * 2, high: at + basket_reach * 2 }
}

// Every source stays in sight. The grate stays in the road, and a basket stays above it.
pub fn allowed_place(scent: Scent, wanted: Vec2, view: Camera2d) -> Vec2 {
  (top, bottom) = if scent == :violet {
    (curb_y + grate_curb_margin, -grate_bottom_margin)
  } else {
    (view.top_left.y + basket_top_margin, curb_y - basket_curb_margin)
  }

  side = view.size.x / 2 - side_margin
  wanted.max(vec2(-side, top)).min(vec2(side, bottom))
}

// The nearest place to `wanted` where a source may be, and that's in none of these areas. That's
// always straight up, down or across from it, or at a corner where two outlines meet.
fn nearest_clear(scent: Scent, wanted: Vec2, taken: [Area], view: Camera2d) -> Vec2? {
  claim if result is some(at) {
    every area in taken { not area.has(at) }
  }

  corners = [wanted] + taken.flat_map(area => [area.low, area.high])
  corners
    .flat_map(one => corners.map(other => allowed_place(scent, vec2(one.x, other.y), view)))
    .filter(at => not taken.any(area => area.has(at)))
    .min_by(at => (at - wanted).length())
}

pub fn start_of_grate(view: Camera2d) -> Vec2 {
  allowed_place(:violet, vec2(view.size.x * grate_start_share, grate_start_y), view)
}

// Where a new basket usually hangs. The spots change sides when the breeze leans to the left.
pub fn usual_place(rival: Scent, lean: F32, view: Camera2d) -> Vec2 {
  spot = if rival == :honeysuckle { honeysuckle_spot } else { jasmine_spot }
  spot * view.size * vec2(if lean < 0 { -1 } else { 1 }, 1)
}

// The nearest place to `wanted` where a new basket is clear of the words and controls, and of the
// other basket. Only a window that's smaller than README.md allows has none.
pub fn place_to_hang(
  rival: Scent,
  wanted: Vec2,
  covers: [Cover],
  others: [Source],
  view: Camera2d,
) -> Vec2 {
  hidden = covers.map(cover => behind(cover, view))
  crowded = others.flat_map(other => [around_basket(other.goal), around_basket(other.home)])
  nearest_clear(rival, wanted, hidden + crowded, view) else wanted
}

// How the sources stood before the window began to change. A source's `home` says where it belongs,
// and is enough to put it back. But a paused picture has to come back exactly, and it may have
// caught a source away from home: gliding there, or still aside for a basket that has since moved.
pub type Snapshot { sources: List<Source>, view: Camera2d }

pub fn Snapshot.new(sources: [Source], view: Camera2d) -> Snapshot { Snapshot { sources, view } }

pub fn Snapshot.seen_in(self, view: Camera2d) -> List<Source> {
  if view == @view { @sources } else { fit(@sources, view) }
}

// Whether the window alone accounts for how the sources stand now. After a tick it never does, and
// nor after a move or a choice, unless that has been undone.
pub fn Snapshot.shows(self, sources: [Source], view: Camera2d) -> Bool { @seen_in(view) == sources }

// Where each source is in a new window: at home, or as near to it as there's room for. None of them
// glides there, since the street may be paused. `was` is how they stood in the old window.
fn fit(was: [Source], view: Camera2d) -> List<Source> {
  if was.all(source => is_at_home(source, view)) { return was }
  var sources: List<Source> = was
  for edit source in sources {
    source.jump_to(allowed_place(source.scent, source.home, view))
  }

  keep_apart(edit sources, view)
  sources
}

// Whether it's at home or on its way there, and this window has room for it all the way.
fn is_at_home(source: Source, view: Camera2d) -> Bool {
  source.goal == source.home
    and [source.at, source.home].all(place => allowed_place(source.scent, place, view) == place)
}

// If the window has pushed two baskets together, the one that's further from home steps aside. In
// a tie, that's the newer.
fn keep_apart(edit sources: List<Source>, view: Camera2d) {
  baskets = sources.filter(source => source.is_basket())
  [older, newer] = baskets else return
  is_squeezed = older.at - newer.at != older.home - newer.home
  if not is_squeezed { return }

  is_older_nearer = older.distance_from_home() <= newer.distance_from_home()
  (stays, yields) = if is_older_nearer { (older, newer) } else { (newer, older) }
  aside = nearest_clear(yields.scent, yields.at, [around_basket(stays.at)], view)
    else panic("every window has room for two baskets")
  for edit source in sources {
    if source.scent == yields.scent { source.jump_to(aside) }
  }
}
