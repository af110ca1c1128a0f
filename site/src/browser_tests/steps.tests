// Helpers that open the page, and do what a viewer does.
import shading { Vec2 }
import test_tabs { BrowserTab, css, open_blank_tab, wait }
import ./looking { pixel_of }

// After its first frame the page has had two more, which were worth seven and a half ticks.
pub fn open_street(
  wants_less_motion: Bool = false,
  width: Int = 800,
  height: Int = 500,
  has_touch_screen: Bool = false,
) -> BrowserTab {
  tab = open_blank_tab()
  if has_touch_screen { tab.add_touch_screen() }
  tab.set_reduced_motion(wants_less_motion)
  tab.add_gpu()
  tab.resize(width, height)
  tab.set_frame_rate(8)
  tab.visit("/")
  wait(260ms)
  tab
}

// This window has room for the charts, and the same shape as `twin_so_far` has.
pub fn open_wide_street() -> BrowserTab {
  tab = open_street()
  tab.set_gpu_drawing(false)
  tab.resize(1040, 650)
  tab
}

// Lets time pass with the drawing off, which is much quicker, and then draws a frame.
pub fn skip(tab: BrowserTab, time: Duration) {
  tab.set_gpu_drawing(false)
  wait(time)
  tab.set_gpu_drawing(true)
  wait(125ms)
}

pub fn turn(tab: BrowserTab, width: Int, height: Int) {
  tab.resize(width, height)
  wait(125ms)
}

pub fn point_at(tab: BrowserTab, at: Vec2) {
  (x, y) = pixel_of(tab, at)
  tab.point_at(css("canvas"), x, y)
}

pub fn tap(tab: BrowserTab, at: Vec2) {
  point_at(tab, at)
  tab.pointer_down()
  tab.pointer_up()
}

pub fn drag(tab: BrowserTab, from: Vec2, to: Vec2) {
  point_at(tab, from)
  tab.pointer_down()
  for step in 1..=4 {
    point_at(tab, from.mix(to, F32(step) / 4))
    wait(125ms)
  }

  tab.pointer_up()
}

pub fn touch(tab: BrowserTab, at: Vec2, finger: Int) {
  (x, y) = pixel_of(tab, at)
  tab.finger_down(css("canvas"), x, y, finger: finger)
}

pub fn slide(tab: BrowserTab, to: Vec2, finger: Int) {
  (x, y) = pixel_of(tab, to)
  tab.finger_move(css("canvas"), x, y, finger: finger)
}

pub fn hold(tab: BrowserTab, key: Str, repeats: Int) {
  tab.key_down(key)
  for _ in 0..repeats { tab.key_repeat(key) }
  tab.key_up(key)
}

pub fn choice(scent: Str, rhythm: Str) -> Text { css(".source.scent-{scent} button", text: rhythm) }
