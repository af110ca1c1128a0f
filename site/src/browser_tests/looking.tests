// Helpers that read the page: its picture, its words and where they are.
import shading { Vec2, vec2 }
import test_tabs { BoundingBox, BrowserTab, TestColor, css }
import ../show { head_start_ticks }
import ../street
import ../world { World }

// ---- Places, as street.stet measures them ----

pub fn pixel_of(tab: BrowserTab, at: Vec2) -> (F64, F64) {
  window = tab.bounding_box(css("canvas"))
  uv = street.uv_of(street.view_for(F32(window.width / window.height)), at)
  (F64(uv.x) * window.width, F64(uv.y) * window.height)
}

pub fn place_of(tab: BrowserTab, x: F64, y: F64) -> Vec2 {
  window = tab.bounding_box(css("canvas"))
  view = street.view_for(F32(window.width / window.height))
  street.place_at(view, vec2(F32(x / window.width), F32(y / window.height)))
}

// About twenty of the items, evenly spaced.
pub fn some_of(places: [Vec2]) -> List<Vec2> {
  List.filled_by(min(places.size, 20), k => places[k * places.size / min(places.size, 20)])
}

pub fn line_of(from: Vec2, to: Vec2) -> List<Vec2> {
  List.filled_by(20, k => from.mix(to, F32(k) / 19))
}

// A line through the flowers of a basket that hangs here.
pub fn across(at: Vec2) -> List<Vec2> { line_of(at - vec2(3, 0), at + vec2(3, 0)) }

// ---- The picture ----

pub fn color_at(tab: BrowserTab, at: Vec2) -> TestColor {
  (x, y) = pixel_of(tab, at)
  tab.color_at(css("canvas"), x, y)
}

// The share of these places whose color passes a test.
pub fn share_of(tab: BrowserTab, places: [Vec2], passes: fn(TestColor) -> Bool) -> F64 {
  expect places.size >= 10
  F64(places.count(at => passes(color_at(tab, at)))) / F64(places.size)
}

pub fn is_violet(color: TestColor) -> Bool { color.b > 90 and color.b > color.r > color.g }

pub fn is_golden(color: TestColor) -> Bool { color.r > 130 and color.r > color.b }

pub fn is_green(color: TestColor) -> Bool { color.g > 70 and color.g > color.r + 20 }

pub fn is_white(color: TestColor) -> Bool { color.r > 150 and color.g > 150 }

pub fn is_bright(color: TestColor) -> Bool { color.r > 130 }

pub fn has_grate_at(tab: BrowserTab, at: Vec2) -> Bool {
  slots = line_of(at + vec2(-2.7, 0.7), at + vec2(2.7, 0.7))
  share_of(tab, slots, color => color.b > 220 and color.b > color.r) > 0.25
}

pub fn has_baskets_at(tab: BrowserTab, honeysuckle: Vec2, jasmine: Vec2) -> Bool {
  share_of(tab, across(honeysuckle), is_golden) > 0.3
    and share_of(tab, across(jasmine), is_green) > 0.3
}

pub fn shows_steam_of(tab: BrowserTab, twin: World) -> Bool {
  share_of(tab, thick_steam_of(twin), is_violet) > 0.7
}

pub fn thick_steam_of(twin: World) -> List<Vec2> {
  some_of(twin.plumes[0].puffs.filter(puff => puff.strength() > 0.9).map(puff => puff.at))
}

// These moths leave too faint a track to see, so what shows is their wings.
pub fn shows_moths_of(tab: BrowserTab, twin: World) -> Bool {
  hunters = twin.moths[300..].filter(moth => moth.mind.search.is_surging())
  share_of(tab, some_of(hunters.map(moth => moth.at - moth.velocity / 60)), is_bright) > 0.8
}

// A world that has gone just as the page's has in `open_street`, so a test knows where to look.
// With it are the places where its brightest moths surged, and where they made their first sweeps.
pub fn twin_so_far() -> (World, List<Vec2>, List<Vec2>) {
  var twin = World.new(1.6, 1), surges = List<Vec2>(), sweeps = List<Vec2>()
  for _ in 0..head_start_ticks + 7 {
    twin.tick()
    for moth in twin.moths[..25].filter(moth => moth.at.x > -35) {
      midway = moth.at - moth.velocity / 60
      if moth.mind.search.is_surging() { surges.push(midway) }
      if moth.mind.search.sweeps == 1 { sweeps.push(midway) }
    }
  }

  (twin, surges, sweeps)
}

// ---- The words and controls ----

pub fn chosen_rhythms(tab: BrowserTab) -> List<Text> {
  tab.texts(css(".choices [aria-pressed=true]"))
}

// The fuel that the page says has been drunk, is carried and has been burned.
pub fn ledger_of(tab: BrowserTab) -> List<Int> {
  tab.texts(css(".ledger dd")).map(text => text.replace(",", "").to_int() else panic("no number"))
}

// What the tally should say of a street that has only its grate.
pub fn figures_of(twin: World) -> List<Text> {
  tanks = twin.moths.map(moth => moth.mind.tank)
  (carried, burned) = (tanks.sum(tank => tank.carried), tanks.sum(tank => tank.burned))
  [
    "{twin.moths.count(moth => moth.mind.search.trail is not none).with_commas()} moths",
    (carried + burned).with_commas(),
    carried.with_commas(),
    burned.with_commas(),
  ]
}

// What the card says that the followed moth is doing.
pub fn doing(tab: BrowserTab) -> Text { tab.texts(css(".moth p"))[0] }

pub fn is_inside(inner: BoundingBox, outer: BoundingBox) -> Bool {
  outer.x <= inner.x <= outer.x + outer.width - inner.width
    and outer.y <= inner.y <= outer.y + outer.height - inner.height
}

// Where the grate would be, if the page had been opened in a window of this size.
pub fn first_grate(tab: BrowserTab, width: Int, height: Int) -> BoundingBox {
  at = World.new(F32(width) / F32(height), 1, moths: 0).sources[0].at
  ((left, top), (right, bottom)) = (pixel_of(tab, at - vec2(5, 2)), pixel_of(tab, at + vec2(5, 2)))
  BoundingBox { x: left, y: top, width: right - left, height: bottom - top }
}
