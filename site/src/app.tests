import test_tabs { BrowserTab, TestColor, css, open_blank_tab, open_tab, wait }

with test_tabs

// In a window of this size, a unit of the street is four pixels.
fn open_street() -> BrowserTab {
  tab = open_blank_tab()
  tab.add_gpu()
  tab.resize(640, 400)
  tab.set_frame_rate(10)
  tab.visit("/")
  wait(300ms)
  tab
}

// The color at a place in the street, as street.stet measures it.
fn color_at(tab: BrowserTab, x: F64, y: F64) -> TestColor {
  tab.color_at(css("canvas"), 320.0 + x * 4.0, 400.0 + y * 4.0)
}

test "the street has a moon, a lamp, a lit window and its reflection" {
  set_time_limit(2m)
  tab = open_street()
  (sky, moon) = (color_at(tab, -70.0, -70.0), color_at(tab, -24.8, -84.5))
  expect sky.r < sky.b < 90 and moon.b > 150

  (lamp, window, wall) =
    (color_at(tab, 67.0, -41.5), color_at(tab, -39.6, -45.6), color_at(tab, -47.5, -32.5))
  expect lamp.r > 220 and window.r > 100 and window.r > window.b and wall.r < 70

  puddle = color_at(tab, 73.4, -15.0)
  expect puddle.r > 70 and puddle.r > puddle.b
}

test "a browser without WebGPU is told so" {
  tab = open_tab("/")
  expect tab.is_visible("This page needs WebGPU.")
}
