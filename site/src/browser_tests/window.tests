// What lasts through a change of window, and through the loss of the GPU.
import shading { Vec2, vec2 }
import test_tabs { BrowserTab, css, wait }
import ../helpers { run_for }
import ../street
import ./looking {
  across, color_at, figures_of, has_baskets_at, has_grate_at, is_golden, is_violet, ledger_of,
  line_of, place_of, share_of, some_of, twin_so_far,
}
import ./steps { drag, open_street, skip, tap, turn }

with test_tabs

// Returns where the honeysuckle and the jasmine are. Both are too far out for an upright window.
fn hang_both_on_the_right(tab: BrowserTab) -> (Vec2, Vec2) {
  (honeysuckle, jasmine) = (place_of(tab, 560.0, 200.0), place_of(tab, 690.0, 200.0))
  for at in [honeysuckle, jasmine] { tap(tab, at) }
  skip(tab, 3s)
  (honeysuckle, jasmine)
}

// These places are only lit if the street is drawn to the window's own shape.
fn has_round_moon(tab: BrowserTab) -> Bool {
  window = tab.bounding_box(css("canvas"))
  size = street.view_for(F32(window.width / window.height)).size
  moon = vec2(size.x * -0.14, -45 - size.y * 0.4)
  [vec2(-2.7, 0), vec2(0, 3)].all(offset => color_at(tab, moon + offset).b > 150)
    and [vec2(-4.5, 0), vec2(0, 4.5)].all(offset => color_at(tab, moon + offset).b < 130)
}

// ---- The swarm and its tracks last ----

test "the swarm keeps its fuel and what it has learned through a new window and a new GPU" {
  set_time_limit(4m)
  tab = open_street()
  tab.set_gpu_drawing(false)
  tab.click("Follow a moth")
  wait(1s)
  tab.click("Pause")
  wait(500ms)
  figures = tab.texts(css("dd"))
  expect figures.size == 8

  tab.resize(360, 720)
  wait(500ms)
  expect tab.texts(css("dd")) == figures
  tab.lose_gpu(missing_for: 1s)
  wait(3s)
  expect tab.texts(css("dd")) == figures
}

// A resize would give the street new eddies, and the moths would part from their twins.
test "a new GPU leaves the street as it was, if the window has kept its shape" {
  set_time_limit(4m)
  tab = open_street()
  tab.set_gpu_drawing(false)
  tab.click("Pause")
  tab.lose_gpu(missing_for: 1s)
  wait(500ms)
  tab.resize(1040, 650)
  wait(2500ms)
  tab.click("Play")
  wait(3s)
  tab.click("Pause")
  wait(500ms)

  var twin = twin_so_far().0
  run_for(edit twin, 3)
  expect tab.texts(css(".tally dd")) == figures_of(twin)
}

test "the tracks keep their places in any window, and a paused picture comes back exactly" {
  set_time_limit(4m)
  tab = open_street()
  tab.click("Pause")
  wait(125ms)
  surges = twin_so_far().1
  (all_over, central) = (some_of(surges), some_of(surges.filter(at => at.x < 35)))
  colors = all_over.map(at => color_at(tab, at))
  turn(tab, 800, 501)
  expect share_of(tab, all_over, is_golden) > 0.6
  for (width, height, pixel_ratio) in [(1000, 450, 1.0), (400, 250, 2.5), (380, 760, 1.0)] {
    tab.resize(width, height, pixel_ratio: pixel_ratio)
    wait(125ms)
    expect share_of(tab, central, is_golden) > 0.6
  }

  turn(tab, 800, 500)
  expect all_over.map(at => color_at(tab, at)) == colors

  // They also last when the moths fly on in a new window.
  tab.resize(420, 700)
  tab.click("Play")
  wait(250ms)
  expect share_of(tab, central, is_golden) > 0.6
}

// ---- The sources stay in sight, and go back ----

test "the grate is still in sight when a paused window is turned upright" {
  set_time_limit(4m)
  tab = open_street(wants_less_motion: true)
  tab.resize(500, 800)
  wait(250ms)

  // No steam has risen from its new place yet, so it's dimmer than `has_grate_at` expects.
  expect share_of(tab, line_of(vec2(-34.7, -14.3), vec2(-29.3, -14.3)), is_violet) > 0.25
}

test "a paused window that narrows and widens again has its grate where it was" {
  set_time_limit(4m)
  tab = open_street()
  tab.click("Pause")
  wait(125ms)
  grate = vec2(place_of(tab, 136.0, 0.0).x, -15)
  colors = across(grate).map(at => color_at(tab, at))
  turn(tab, 380, 760)
  turn(tab, 800, 500)
  expect across(grate).map(at => color_at(tab, at)) == colors

  tab.click("Play")
  skip(tab, 1s)
  expect has_grate_at(tab, grate)
}

test "a paused phone that's turned upright and back has its three sources where they were" {
  set_time_limit(4m)
  tab = open_street(width: 844, height: 390)
  (honeysuckle, jasmine) = hang_both_on_the_right(tab)
  grate = vec2(place_of(tab, 143.5, 0.0).x, -15)
  tab.click("Pause")
  wait(125ms)
  places = [grate, honeysuckle, jasmine].flat_map(at => across(at)) + line_of(grate, jasmine)
  colors = places.map(at => color_at(tab, at))
  turn(tab, 390, 844)
  turn(tab, 844, 390)
  expect places.map(at => color_at(tab, at)) == colors

  tab.click("Play")
  skip(tab, 1s)
  expect has_grate_at(tab, grate) and has_baskets_at(tab, honeysuckle, jasmine)
}

test "a playing phone that's turned keeps its baskets apart, and puts back what wasn't moved" {
  set_time_limit(4m)
  tab = open_street(width: 844, height: 390)
  (honeysuckle, jasmine) = hang_both_on_the_right(tab)
  tab.resize(390, 844)
  skip(tab, 1s)
  expect has_grate_at(tab, vec2(-32, -15))
  expect has_baskets_at(tab, vec2(32, honeysuckle.y), vec2(20, jasmine.y))

  tab.press("right")
  skip(tab, 1s)
  expect has_grate_at(tab, vec2(-24, -15))

  tab.resize(844, 390)
  skip(tab, 1s)
  expect has_grate_at(tab, vec2(-24, -15)) and has_baskets_at(tab, honeysuckle, jasmine)
}

// ---- The street has the window's shape ----

test "in a phone's window the street is drawn to the new shape" {
  set_time_limit(4m)
  tab = open_street()
  tab.resize(360, 720)
  skip(tab, 1s)

  // The window is now 76 units wide, with a lamp just right of its middle.
  expect tab.color_at(css("canvas"), 184.7, 523.4).r > 220
}

test "a phone that sleeps one way up and wakes the other has the same swarm, in the new shape" {
  set_time_limit(4m)
  tab = open_street()
  tab.set_gpu_drawing(false)
  wait(2s)
  tab.lose_gpu(missing_for: 1s)
  wait(500ms)
  tab.resize(380, 760)
  tab.set_gpu_drawing(true)
  wait(1750ms)
  expect has_round_moon(tab)

  // A new swarm would have burned no more than one that has only just been opened.
  burned = ledger_of(tab)[2]
  expect burned > twin_so_far().0.moths.sum(moth => moth.mind.tank.burned) + 100_000

  drag(tab, vec2(-32, -15), vec2(10, -18))
  skip(tab, 1s)
  expect has_grate_at(tab, vec2(10, -18))
}

// The GPU is back two seconds after it's lost, or four if it's missing for three.
test "whenever the window turns, around the GPU's going and coming, the street has its shape" {
  set_time_limit(6m)
  is_paused = each(false, true)
  tab = open_street(wants_less_motion: is_paused, width: 380, height: 760)
  expect has_round_moon(tab)
  figures = tab.texts(css(".ledger dd"))
  for (turns_after, missing_for, back_after, width, height) in [
    (500ms, 1s, 2s, 760, 380),
    (0ms, 1s, 2s, 380, 570),
    (2500ms, 3s, 4s, 500, 400),
    (2s, 1s, 2s, 320, 640),
  ] {
    tab.lose_gpu(missing_for: missing_for)
    wait(turns_after)
    tab.resize(width, height)
    wait(back_after - turns_after + 375ms)
    expect has_round_moon(tab)
    expect tab.is_visible("Play") == is_paused
    expect (tab.texts(css(".ledger dd")) == figures) == is_paused
  }
}
