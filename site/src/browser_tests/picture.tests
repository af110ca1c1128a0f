// What the GPU draws.
import shading { Vec2, vec2 }
import test_tabs { BrowserTab, wait }
import ./looking {
  across, color_at, is_bright, is_golden, is_green, is_violet, line_of, share_of, shows_moths_of,
  shows_steam_of, some_of, twin_so_far,
}
import ./steps { open_street, skip }

with test_tabs

fn brightness_of(tab: BrowserTab, places: [Vec2]) -> Int {
  places.map(at => color_at(tab, at)).sum(color => color.r + color.g + color.b)
}

test "the street has a moon, a lamp, a lit window, its reflection and a glowing grate" {
  set_time_limit(4m)
  tab = open_street()
  (sky, moon) = (color_at(tab, vec2(-70, -70)), color_at(tab, vec2(-24.8, -84.5)))
  expect sky.r < sky.b < 90 and moon.b > 150

  (lamp, window) = (color_at(tab, vec2(67, -41.5)), color_at(tab, vec2(-39.6, -44.6)))
  expect lamp.r > 220 and window.r > 100 and window.r > window.b
  expect color_at(tab, vec2(-47.5, -42.5)).r < 70

  puddle = color_at(tab, vec2(73.4, -15))
  expect puddle.r > 70 and puddle.r > puddle.b
  expect share_of(tab, line_of(vec2(-55.5, -14.3), vec2(-50, -14.3)), color => color.b > 200) > 0.3
}

test "the steam, the moths and their tracks are drawn where they are" {
  set_time_limit(4m)
  tab = open_street()
  (twin, surges, sweeps) = twin_so_far()
  expect share_of(tab, some_of(surges), is_golden) > 0.6
  expect share_of(tab, some_of(sweeps), color => is_violet(color) and is_bright(color)) > 0.6

  expect shows_steam_of(tab, twin) and shows_moths_of(tab, twin)
  expect share_of(tab, line_of(vec2(-70, -90), vec2(-70, -5)), is_violet) == 0.0
}

test "the grate and a basket glow as they breathe out, and no steam shows between breaths" {
  set_time_limit(4m)
  tab = open_street()
  for key in ["r", "r", "r", "j", "shift+r", "shift+r", "shift+r"] { tab.press(key) }
  (grate, basket) = (vec2(-52.8, -14.3), vec2(8, -33))
  props = [grate, basket].map(at => across(at))

  // The 83rd tick is in the middle of the second breath, and the 143rd is late in the rest after
  // it.
  skip(tab, 2625ms)
  lit = props.map(places => brightness_of(tab, places))
  skip(tab, 1875ms)
  for k, places in props { expect lit[k] * 2 > brightness_of(tab, places) * 3 }

  var twin = twin_so_far().0
  twin.toggle_rival(:jasmine, covers: [])
  twin.choose_rhythm(:jasmine, :slow)
  for _ in 0..143 { twin.tick() }

  // The first breath is left out, since it has drifted in among the violet steam.
  puffs = twin.plumes[2].puffs.filter(puff => puff.age < 2.5)
  wisps = puffs.filter(puff => puff.strength() > 0.99).map(puff => puff.at)
  gap = puffs.filter(puff => 0.5 < puff.age < 1.3).map(puff => puff.at)
  expect share_of(tab, some_of(wisps), is_green) > 0.7
  expect share_of(tab, some_of(gap), is_green) < 0.15
}

test "when the breeze is turned the old tracks linger and fade, until a new exposure wipes them" {
  set_time_limit(4m)
  tab = open_street()
  (_, surges, _) = twin_so_far()
  tab.type("Breeze", "-60")
  skip(tab, 7s)
  expect tab.value("Breeze") == "-60"
  expect share_of(tab, line_of(vec2(-70, -45), vec2(-70, -15)), is_violet) > 0.1

  old_tracks = some_of(surges)
  expect share_of(tab, old_tracks, is_golden) > 0.6
  before = old_tracks.map(at => (at, color_at(tab, at).r))
  wait(3s)
  expect before.count(((at, red)) => color_at(tab, at).r < red - 4) >= 12

  tab.click("Start a new exposure")
  wait(125ms)
  expect share_of(tab, old_tracks, is_golden) < 0.15
}
