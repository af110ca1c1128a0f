// What a mouse or a finger does to the street.
import shading { vec2 }
import test_tabs { css, wait }
import ./looking { color_at, has_baskets_at, has_grate_at, is_green, line_of, share_of }
import ./steps { drag, open_street, skip, slide, tap, touch }

with test_tabs

// ---- A drag carries a source ----

test "the grate can be dragged, and stays there when the GPU is lost and found" {
  set_time_limit(4m)
  tab = open_street()
  expect not has_grate_at(tab, vec2(30, -8))
  drag(tab, vec2(-52.8, -15), vec2(30, -8))
  skip(tab, 1s)
  expect has_grate_at(tab, vec2(30, -8)) and not has_grate_at(tab, vec2(-52.8, -15))

  tab.lose_gpu(missing_for: 1s)
  wait(2500ms)
  expect has_grate_at(tab, vec2(30, -8)) and color_at(tab, vec2(67, -41.5)).r > 220
}

test "on a phone that's held sideways, a finger can drag the grate" {
  set_time_limit(4m)
  tab = open_street(width: 667, height: 375)
  drag(tab, vec2(-58.7, -15), vec2(-20, -15))
  skip(tab, 1s)
  expect has_grate_at(tab, vec2(-20, -15))
}

test "a second finger that brushes the screen doesn't drop the grate" {
  set_time_limit(4m)
  tab = open_street()
  touch(tab, vec2(-52.8, -15), 1)
  slide(tab, vec2(-40, -18), 1)
  touch(tab, vec2(60, -60), 2)
  tab.finger_up(finger: 2)
  slide(tab, vec2(30, -18), 1)
  tab.finger_up()
  skip(tab, 1s)
  expect has_grate_at(tab, vec2(30, -18))
}

test "whatever other fingers do, a drag belongs to the finger that began it" {
  set_time_limit(4m)
  tab = open_street()
  var grate = vec2(-52.8, -15)
  for (lands_on_grate, slides, lifts_first) in [
    (false, true, true),
    (true, true, false),
    (false, false, false),
    (true, false, true),
  ] {
    tab.set_gpu_drawing(false)
    touch(tab, grate, 1)
    touch(tab, if lands_on_grate { grate + vec2(3, -2) } else { vec2(60, -60) }, 2)
    if slides { slide(tab, vec2(-60, -60), 2) }
    if lifts_first { tab.finger_up(finger: 2) }
    grate = vec2(grate.x + 25, -18)
    slide(tab, grate, 1)
    tab.finger_up()
    if not lifts_first {
      if slides { slide(tab, vec2(-20, -50), 2) }
      tab.finger_up(finger: 2)
    }

    skip(tab, 750ms)
    expect has_grate_at(tab, grate)
    expect tab.value("Breeze") == "60" and tab.count(css(".toolbar [aria-pressed=true]")) == 0
  }
}

// ---- In the air, a drag stirs and a tap hangs a basket ----

test "a drag through the sky kicks up dust along its path" {
  set_time_limit(4m)
  tab = open_street()
  path = line_of(vec2(-70, -75), vec2(-40, -75)) + line_of(vec2(-70, -72), vec2(-40, -72))
  expect share_of(tab, path, color => color.b > 75) < 0.1
  drag(tab, vec2(-75, -72), vec2(-45, -72))
  wait(125ms)
  expect share_of(tab, path, color => color.b > 75) > 0.2
}

test "taps in the air hang baskets of flowers, whose scents blow downwind" {
  set_time_limit(4m)
  tab = open_street()
  downwind = line_of(vec2(9, -14), vec2(13, -2))
  (left, right) = (vec2(-65, -68), vec2(45, -32))
  tap(tab, left)
  tap(tab, right)
  skip(tab, 3s)
  expect has_baskets_at(tab, left, right)
  expect share_of(tab, downwind.map(at => left + at), color => color.r > color.b + 20) > 0.15
  expect share_of(tab, downwind.map(at => right + at), is_green) > 0.15
}
