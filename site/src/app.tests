import test_tabs { BrowserTab, TestColor, css, open_blank_tab, open_tab, wait }

with test_tabs

// In a window of this size, a unit of the street is four pixels.
fn open_street() -> BrowserTab {
  tab = open_blank_tab()
  tab.add_gpu()
  tab.resize(640, 400)
  tab.set_frame_rate(10)
  tab.visit("/")
  wait(300ms)
  tab
}

// The color at a place in the street, as street.stet measures it.
fn color_at(tab: BrowserTab, x: F64, y: F64) -> TestColor {
  tab.color_at(css("canvas"), 320.0 + x * 4.0, 400.0 + y * 4.0)
}

test "the street has a moon, a lamp, a lit window and its reflection" {
  set_time_limit(2m)
  tab = open_street()
  (sky, moon) = (color_at(tab, -70.0, -70.0), color_at(tab, -24.8, -84.5))
  expect sky.r < sky.b < 90 and moon.b > 150

  (lamp, window, wall) =
    (color_at(tab, 67.0, -41.5), color_at(tab, -39.6, -45.6), color_at(tab, -47.5, -32.5))
  expect lamp.r > 220 and window.r > 100 and window.r > window.b and wall.r < 70

  puddle = color_at(tab, 73.4, -15.0)
  expect puddle.r > 70 and puddle.r > puddle.b
}

test "a browser without WebGPU is told so" {
  tab = open_tab("/")
  expect tab.is_visible("This page needs WebGPU.")
}

// How many of the places on a line across the street have a color that passes this test.
fn count_along(
  tab: BrowserTab,
  from: (F64, F64),
  to: (F64, F64),
  passes: fn(TestColor) -> Bool,
) -> Int {
  var count = 0
  for k in 0..=30 {
    share = F64(k) / 30.0
    if passes(color_at(tab, from.0 + (to.0 - from.0) * share, from.1 + (to.1 - from.1) * share)) {
      count += 1
    }
  }

  count
}

fn is_violet(color: TestColor) -> Bool { color.b > 110 and color.b > color.r > color.g }

test "violet steam blows downwind from a glowing grate" {
  set_time_limit(2m)
  tab = open_street()
  expect count_along(tab, (-56.0, -14.4), (-50.0, -14.4), is_violet) > 10
  expect count_along(tab, (-32.0, -45.0), (-32.0, -15.0), is_violet) > 3
  expect count_along(tab, (-70.0, -45.0), (-70.0, -15.0), is_violet) == 0
}
