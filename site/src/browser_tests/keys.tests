// The keyboard, the toolbar and the help.
import shading { vec2 }
import test_tabs { css, wait }
import ./looking { chosen_rhythms, has_baskets_at, has_grate_at, place_of }
import ./steps { hold, open_street, open_wide_street, skip }

with test_tabs

// ---- The keys ----

test "the keys move the grate, hang a rival, send a gust and open the help" {
  set_time_limit(4m)
  tab = open_street()
  tab.set_gpu_drawing(false)
  for key in ["p", "right", "right", "right", "left", "h", "g"] { tab.press(key) }
  skip(tab, 1s)
  expect has_grate_at(tab, vec2(-36.8, -15))
  expect tab.texts(css(".toolbar [aria-pressed=true]")) == ["Honeysuckle"]
  expect tab.value("Breeze") != "60"

  tab.press("?")
  expect tab.is_visible("Send a gust through the steam")
  expect tab.is_visible("Give the grate its next rhythm")
  expect tab.is_visible("Give the newest basket its next rhythm")
  expect tab.has_text(css("dialog"), "Pulsing is half a second of steam")
  row = tab.texts(css("dialog dt")).find("Send it to hunt again") else panic("it isn't listed")
  expect tab.texts(css("dialog dd"))[row] == "A"
  tab.click("Back to the street")
  expect not tab.is_visible("Send a gust through the steam")
}

test "the keys move the grate across the road, and the newest basket through the air" {
  set_time_limit(4m)
  tab = open_street()
  tab.set_gpu_drawing(false)
  for key in ["down", "down", "up", "right", "right", "right"] { tab.press("shift+{key}") }
  for key in ["down", "down", "up", "h", "j"] { tab.press(key) }
  for key in ["up", "up", "up", "up", "down", "left", "right", "right"] { tab.press("shift+{key}") }
  skip(tab, 1s)
  expect has_grate_at(tab, vec2(-52.8, -11))

  // They were hung at (-64, -32.8), just below the room for a moth's card, and at (8, -33).
  expect has_baskets_at(tab, vec2(-64, -32.8), vec2(16, -57))
}

test "however long a key is held, it switches once, while an arrow goes on moving the grate" {
  set_time_limit(4m)
  tab = open_street()
  tab.set_gpu_drawing(false)
  for repeats in 1..=4 {
    for key in ["h", "j", "f", "p"] { hold(tab, key, repeats) }
    wait(125ms)
    expect tab.count(css(".toolbar [aria-pressed=true]")) == 3 and tab.is_visible("Play")

    for key in ["p", "h", "j", "f"] { hold(tab, key, repeats) }
    wait(125ms)
    expect tab.count(css(".toolbar [aria-pressed=true]")) == 0 and tab.is_visible("Pause")
  }

  hold(tab, "right", 3)
  skip(tab, 1s)
  expect has_grate_at(tab, vec2(-20.8, -15))
}

test "R and Shift+R count once however long they're held, and a basket starts again on Natural" {
  set_time_limit(4m)
  tab = open_wide_street()
  tab.press("shift+r")
  wait(125ms)
  expect chosen_rhythms(tab) == ["Natural"]

  tab.click("Honeysuckle")
  tab.key_down("shift")
  hold(tab, "r", 10)
  tab.key_up("shift")
  wait(125ms)
  expect chosen_rhythms(tab) == ["Natural", "Steady"]

  for key in ["h", "h"] { tab.press(key) }
  for expected in ["Steady", "Pulsing", "Slow", "Natural"] {
    tab.press("p")
    hold(tab, "r", 10)
    wait(125ms)
    expect chosen_rhythms(tab) == [expected, "Natural"] and tab.is_visible("Pause")
  }
}

// ---- The toolbar and the help ----

test "the toolbar hangs a rival and takes it down" {
  set_time_limit(4m)
  tab = open_street()
  tab.set_gpu_drawing(false)
  tab.click("Jasmine")
  wait(125ms)
  expect tab.texts(css(".following dt")) == ["After violet", "After jasmine"]
  expect tab.texts(css(".toolbar [aria-pressed=true]")) == ["Jasmine"]
  tab.click("Jasmine")
  wait(125ms)
  expect tab.texts(css(".following dt")) == ["After violet"]
}

test "the Breeze slider keeps its arrow keys from the grate" {
  set_time_limit(4m)
  tab = open_street()
  tab.set_gpu_drawing(false)
  tab.focus("Breeze")
  expect tab.value("Breeze") == "60"
  tab.press("left")
  wait(500ms)
  tab.press("left")
  skip(tab, 1s)
  expect tab.value("Breeze") == "56"
  expect has_grate_at(tab, vec2(place_of(tab, 136.0, 0.0).x, -15))
}

test "the help opens at its top, however short the window is" {
  set_time_limit(4m)
  tab = open_street()
  tab.set_gpu_drawing(false)
  for height in [320, 500, 650, 1000] {
    tab.resize(800, height)
    tab.press("?")
    wait(500ms)
    expect tab.bounding_box(css("dialog h2")).y >= tab.bounding_box(css("dialog")).y
    tab.press("escape")
    wait(500ms)
    expect tab.count(css("dialog")) == 0
  }
}
