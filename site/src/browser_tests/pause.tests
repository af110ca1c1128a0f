// What a pause holds still, and what ends it.
import shading { vec2 }
import test_tabs { css, wait }
import ../show { head_start_ticks }
import ../world { World }
import ./looking {
  chosen_rhythms, color_at, figures_of, is_golden, share_of, shows_moths_of, shows_steam_of,
  some_of, thick_steam_of, twin_so_far,
}
import ./steps { choice, open_street, open_wide_street, point_at, skip, tap }

with test_tabs

// ---- A paused street is still ----

test "the page shows the swarm's own figures, and holds them still while it's paused" {
  set_time_limit(4m)
  tab = open_street()
  tab.set_gpu_drawing(false)
  tab.click("Pause")
  wait(1s)
  expect tab.texts(css(".tally dt")) == ["After violet", "Fuel drunk", "= carried", "+ burned"]
  figures = tab.texts(css(".tally dd"))
  expect figures == figures_of(twin_so_far().0)

  tab.click("Play")
  wait(1s)
  expect tab.texts(css(".tally dd")) != figures
}

test "someone who asks for less motion gets a still picture, until they touch it" {
  set_time_limit(4m)
  tab = open_street(wants_less_motion: true)
  expect tab.is_visible("Play") and not tab.is_visible("Pause")

  // The picture is whole, with steam in it, though no time has passed since its head start.
  var twin = World.new(1.6, 1)
  for _ in 0..head_start_ticks { twin.tick() }
  expect shows_steam_of(tab, twin)
  steam = thick_steam_of(twin)
  colors = steam.map(at => color_at(tab, at))

  // A pointer that only passes over it isn't a touch.
  point_at(tab, vec2(0, -70))
  point_at(tab, vec2(20, -60))
  skip(tab, 2s)
  burned = twin.moths.sum(moth => moth.mind.tank.burned).with_commas()
  expect steam.map(at => color_at(tab, at)) == colors
  expect tab.texts(css(".ledger dd"))[2] == burned

  tab.set_gpu_drawing(false)
  tap(tab, vec2(0, -20))
  wait(1s)
  expect tab.is_visible("Pause") and tab.texts(css(".ledger dd"))[2] != burned
}

test "E wipes a paused street's tracks, and leaves its steam, its moths and its figures" {
  set_time_limit(4m)
  tab = open_street()
  tab.press("p")
  wait(375ms)
  (twin, surges, _) = twin_so_far()
  figures = tab.texts(css(".tally dd"))
  expect share_of(tab, some_of(surges), is_golden) > 0.6

  tab.press("e")
  wait(375ms)
  expect share_of(tab, some_of(surges), is_golden) < 0.15
  expect shows_steam_of(tab, twin) and shows_moths_of(tab, twin)
  expect tab.is_visible("Play") and tab.texts(css(".tally dd")) == figures
}

// ---- What ends a pause ----

test "choosing a rhythm ends a pause, and keeps the exposure" {
  set_time_limit(4m)
  tab = open_street()
  tab.click("Pause")
  tab.resize(800, 600)
  tab.click(choice("violet", "Slow"))
  wait(125ms)
  expect tab.is_visible("Pause") and chosen_rhythms(tab) == ["Slow"]
  expect share_of(tab, some_of(twin_so_far().1.filter(at => at.x < 35)), is_golden) > 0.6
}

test "a basket's keys with no basket, and the rhythm that's already chosen, only end a pause" {
  set_time_limit(4m)
  tab = open_wide_street()
  for key in ["shift+r", "shift+left"] {
    tab.press("p")
    wait(125ms)
    expect tab.is_visible("Play")
    tab.press(key)
    wait(125ms)
    expect tab.is_visible("Pause") and tab.texts(css(".following dt")) == ["After violet"]
  }

  tab.press("p")
  wait(125ms)
  expect tab.is_visible("Play")
  tab.click(choice("violet", "Natural"))
  wait(125ms)
  expect tab.is_visible("Pause") and chosen_rhythms(tab) == ["Natural"]
}

test "A leaves a pause alone if no moth is followed, and keeps the exposure if one is" {
  set_time_limit(4m)
  tab = open_street()
  tab.set_gpu_drawing(false)
  tab.press("p")
  wait(500ms)
  before = tab.screen()
  tab.press("a")
  wait(500ms)
  expect tab.is_visible("Play") and tab.screen() == before

  // The spotlight is turned off again, since it dims the tracks.
  for key in ["f", "a", "f"] { tab.press(key) }
  skip(tab, 125ms)
  expect share_of(tab, some_of(twin_so_far().1), is_golden) > 0.6
}
