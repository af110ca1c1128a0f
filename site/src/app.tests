import page { Rect }
import shading { Vec2, vec2 }
import test_tabs { BoundingBox, BrowserTab, css, open_tab, wait }
import ./overlay
import ./street
import ./world { World }
import ./browser_tests/looking {
  across, chosen_rhythms, color_at, first_grate, has_baskets_at, has_grate_at, is_golden, is_inside,
  is_violet, line_of, pixel_of, place_of, share_of, some_of, twin_so_far,
}
import ./browser_tests/steps { drag, open_street, skip, slide, tap, touch, turn }

with test_tabs

test "a browser without WebGPU is told so" {
  tab = open_tab("/")
  expect tab.is_visible("This page needs WebGPU.")
}

test "the swarm keeps its fuel and what it has learned through a new window and a new GPU" {
  set_time_limit(4m)
  tab = open_street()
  tab.set_gpu_drawing(false)
  tab.click("Follow a moth")
  wait(1s)
  tab.click("Pause")
  wait(500ms)
  figures = tab.texts(css("dd"))
  expect figures.size == 8

  tab.resize(360, 720)
  wait(500ms)
  expect tab.texts(css("dd")) == figures
  tab.lose_gpu(missing_for: 1s)
  wait(3s)
  expect tab.texts(css("dd")) == figures
}

test "a paused exposure is still there after the window grows a little" {
  set_time_limit(4m)
  tab = open_street()
  tab.click("Pause")
  tab.resize(800, 501)
  wait(250ms)
  expect share_of(tab, some_of(twin_so_far().1), is_golden) > 0.6
}

test "the tracks keep their places in any window, and a paused picture comes back exactly" {
  set_time_limit(4m)
  tab = open_street()
  tab.click("Pause")
  wait(125ms)
  surges = twin_so_far().1
  (all_over, central) = (some_of(surges), some_of(surges.filter(at => at.x < 35)))
  colors = all_over.map(at => color_at(tab, at))
  for (width, height, pixel_ratio) in [(1000, 450, 1.0), (400, 250, 2.5), (380, 760, 1.0)] {
    tab.resize(width, height, pixel_ratio: pixel_ratio)
    wait(125ms)
    expect share_of(tab, central, is_golden) > 0.6
  }

  tab.resize(800, 500)
  wait(125ms)
  expect all_over.map(at => color_at(tab, at)) == colors

  // They also last when the moths fly on in a new window.
  tab.resize(420, 700)
  tab.click("Play")
  wait(250ms)
  expect share_of(tab, central, is_golden) > 0.6
}

test "the grate is still in sight when a paused window is turned upright" {
  set_time_limit(4m)
  tab = open_street(wants_less_motion: true)
  tab.resize(500, 800)
  wait(250ms)

  // No steam has risen from its new place yet, so it's dimmer than `has_grate_at` expects.
  expect share_of(tab, line_of(vec2(-34.7, -14.3), vec2(-29.3, -14.3)), is_violet) > 0.25
}

test "on a phone the controls fit, and the street is drawn to the new shape" {
  set_time_limit(4m)
  tab = open_street()
  tab.resize(360, 720)
  skip(tab, 1s)
  (bar, title, tally) = (
    tab.bounding_box(css(".toolbar")),
    tab.bounding_box(css("header")),
    tab.bounding_box(css(".tally")),
  )
  expect bar.x >= 0.0 and bar.x + bar.width <= 360.0 and title.x + title.width <= tally.x

  // The window is now 76 units wide, with a lamp just right of its middle.
  expect tab.color_at(css("canvas"), 184.7, 523.4).r > 220
}

test "in any window, the words and controls keep clear of each other and of the grate" {
  set_time_limit(4m)
  tab = open_street()
  tab.set_gpu_drawing(false)
  for key in ["h", "j", "f", "p"] { tab.press(key) }
  wait(125ms)

  var clashes = List<Text>()
  for width in [320, 360, 380, 401, 480, 568, 640, 641, 667, 844, 1000, 1001, 1440] {
    for height in [320, 361, 375, 430, 480, 481, 561, 568, 740, 900] {
      if max(width, height) < 568 { continue }
      tab.resize(width, height)
      var boxes: List<(Str, BoundingBox)> = [("grate", first_grate(tab, width, height))]
      is_folded = tab.is_visible(css(".unfold"))
      expect is_folded != tab.is_visible(css(".rhythms"))
      for name in [
        "header",
        ".tally",
        ".moth",
        ".toolbar",
        if is_folded { ".unfold" } else { ".rhythms" },
      ] {
        box = tab.bounding_box(css(name))
        expect is_inside(box, tab.bounding_box(css("canvas")))
        for (other, its_box) in boxes {
          if box.overlaps(its_box) { clashes.push("{name} and {other} at {width}x{height}") }
        }

        boxes.push((name, box))
      }
    }
  }

  expect clashes == []
}

// A test can only read the canvas's colors, so how dark the backing is has to be seen in a picture.
test "on a phone the swarm's figures lie well inside their backing" {
  set_time_limit(4m)
  tab = open_street()
  tab.set_gpu_drawing(false)
  for key in ["h", "j"] { tab.press(key) }
  for (width, height) in [(320, 568), (380, 740), (667, 375)] {
    tab.resize(width, height)
    wait(1s)
    backing = tab.bounding_box(css(".tally"))
    middle = BoundingBox {
      x: backing.x + 6.0,
      y: backing.y + 6.0,
      width: backing.width - 12.0,
      height: backing.height - 12.0,
    }

    figures = tab.bounding_boxes(css(".tally dt, .tally dd"))
    expect figures.size == 12 and figures.all(box => is_inside(box, middle))
  }
}

// Returns where the honeysuckle and the jasmine are. Both are too far out for an upright window.
fn hang_both_on_the_right(tab: BrowserTab) -> (Vec2, Vec2) {
  (honeysuckle, jasmine) = (place_of(tab, 560.0, 200.0), place_of(tab, 690.0, 200.0))
  for at in [honeysuckle, jasmine] { tap(tab, at) }
  skip(tab, 3s)
  (honeysuckle, jasmine)
}

test "a paused phone that's turned upright and back has its three sources where they were" {
  set_time_limit(4m)
  tab = open_street(width: 844, height: 390)
  (honeysuckle, jasmine) = hang_both_on_the_right(tab)
  grate = vec2(place_of(tab, 143.5, 0.0).x, -15)
  tab.click("Pause")
  wait(125ms)
  places = [grate, honeysuckle, jasmine].flat_map(at => across(at)) + line_of(grate, jasmine)
  colors = places.map(at => color_at(tab, at))
  turn(tab, 390, 844)
  turn(tab, 844, 390)
  expect places.map(at => color_at(tab, at)) == colors

  tab.click("Play")
  skip(tab, 1s)
  expect has_grate_at(tab, grate) and has_baskets_at(tab, honeysuckle, jasmine)
}

test "a paused window that narrows and widens again has its grate where it was" {
  set_time_limit(4m)
  tab = open_street()
  tab.click("Pause")
  wait(125ms)
  grate = vec2(place_of(tab, 136.0, 0.0).x, -15)
  colors = across(grate).map(at => color_at(tab, at))
  turn(tab, 380, 760)
  turn(tab, 800, 500)
  expect across(grate).map(at => color_at(tab, at)) == colors

  tab.click("Play")
  skip(tab, 1s)
  expect has_grate_at(tab, grate)
}

test "a playing phone that's turned keeps its baskets apart, and puts back what wasn't moved" {
  set_time_limit(4m)
  tab = open_street(width: 844, height: 390)
  (honeysuckle, jasmine) = hang_both_on_the_right(tab)
  tab.resize(390, 844)
  skip(tab, 1s)
  expect has_grate_at(tab, vec2(-32, -15))
  expect has_baskets_at(tab, vec2(32, honeysuckle.y), vec2(20, jasmine.y))

  tab.press("right")
  skip(tab, 1s)
  expect has_grate_at(tab, vec2(-24, -15))

  tab.resize(844, 390)
  skip(tab, 1s)
  expect has_grate_at(tab, vec2(-24, -15)) and has_baskets_at(tab, honeysuckle, jasmine)
}

// These places are only lit if the street is drawn to the window's own shape.
fn has_round_moon(tab: BrowserTab) -> Bool {
  window = tab.bounding_box(css("canvas"))
  size = street.view_for(F32(window.width / window.height)).size
  moon = vec2(size.x * -0.14, -45 - size.y * 0.4)
  [vec2(-2.7, 0), vec2(0, 3)].all(offset => color_at(tab, moon + offset).b > 150)
    and [vec2(-4.5, 0), vec2(0, 4.5)].all(offset => color_at(tab, moon + offset).b < 130)
}

test "a phone that sleeps one way up and wakes the other has the same swarm, in the new shape" {
  set_time_limit(4m)
  tab = open_street()
  tab.set_gpu_drawing(false)
  wait(2s)
  tab.lose_gpu(missing_for: 1s)
  wait(500ms)
  tab.resize(380, 760)
  tab.set_gpu_drawing(true)
  wait(1750ms)
  expect has_round_moon(tab)

  // A new swarm would have burned no more than one that has only just been opened.
  burned = tab.texts(css(".ledger dd"))[2].replace(",", "").to_int() else 0
  expect burned > twin_so_far().0.moths.sum(moth => moth.mind.tank.burned) + 100_000

  drag(tab, vec2(-32, -15), vec2(10, -18))
  skip(tab, 1s)
  expect has_grate_at(tab, vec2(10, -18))
}

// The GPU is back two seconds after it's lost, or four if it's missing for three.
test "whenever the window turns, around the GPU's going and coming, the street has its shape" {
  set_time_limit(6m)
  is_paused = each(false, true)
  tab = open_street(wants_less_motion: is_paused, width: 380, height: 760)
  expect has_round_moon(tab)
  figures = tab.texts(css(".ledger dd"))
  for (turns_after, missing_for, back_after, width, height) in [
    (500ms, 1s, 2s, 760, 380),
    (0ms, 1s, 2s, 380, 570),
    (2500ms, 3s, 4s, 500, 400),
    (2s, 1s, 2s, 320, 640),
  ] {
    tab.lose_gpu(missing_for: missing_for)
    wait(turns_after)
    tab.resize(width, height)
    wait(back_after - turns_after + 375ms)
    expect has_round_moon(tab)
    expect tab.is_visible("Play") == is_paused
    expect (tab.texts(css(".ledger dd")) == figures) == is_paused
  }
}

test "on a narrow touch screen the toolbar fits, and a finger can drag the grate from its middle" {
  set_time_limit(4m)
  (width, height) = each((320, 568), (344, 882))
  tab = open_street(width: width, height: height, has_touch_screen: true)
  (bar, grate) = (tab.bounding_box(css(".toolbar")), first_grate(tab, width, height))
  expect is_inside(bar, tab.bounding_box(css("canvas"))) and not bar.overlaps(grate)

  (x, y) = (grate.x + grate.width / 2.0, grate.y + grate.height / 2.0)
  tab.finger_down(css("canvas"), x, y)
  tab.finger_move(css("canvas"), x + 100.0, y)
  tab.finger_up()

  // With fewer pixels than a phone has, the grate's slots are too thin for `has_grate_at`.
  tab.resize(width, height, pixel_ratio: 2.0)
  skip(tab, 1s)
  expect has_grate_at(tab, place_of(tab, x + 100.0, y))
}

const words_and_controls = "header, .tally, .moth, .toolbar, .unfold, .figures > .rhythms"

fn rect_of(tab: BrowserTab, selector: Str) -> Rect {
  box = tab.bounding_box(css(selector))
  Rect { x: box.x, y: box.y, width: box.width, height: box.height }
}

// Where the page's window would have the honeysuckle and the jasmine, if keys hung them in turn.
fn hung_places(tab: BrowserTab, keys: [Str], lean: Int?) -> (Vec2, Vec2) {
  window = rect_of(tab, "canvas")
  covered = overlay.parts.map(part => overlay.area_of(rect_of(tab, part), window))
  var twin = World.new(F32(window.width / window.height), 1, moths: 0)
  if lean is some(degrees) { twin.lean_breeze(F32(degrees).to_radians()) }
  for key in keys {
    if key == "h" { twin.toggle_rival(:honeysuckle, covered: covered) }
    if key == "j" { twin.toggle_rival(:jasmine, covered: covered) }
  }

  places = twin.rivals().sorted_by(rival => Int(rival.scent)).map(rival => rival.at)
  (places[0], places[1])
}

// All that's drawn of a basket, from the top of its chains to the tips of its tendrils.
fn basket_box(tab: BrowserTab, at: Vec2) -> BoundingBox {
  (left, top) = pixel_of(tab, at - vec2(5, 7.9))
  (right, bottom) = pixel_of(tab, at + vec2(5, 7.5))
  BoundingBox { x: left, y: top, width: right - left, height: bottom - top }
}

fn are_in_the_clear(tab: BrowserTab, honeysuckle: Vec2, jasmine: Vec2) -> Bool {
  (one, other) = (basket_box(tab, honeysuckle), basket_box(tab, jasmine))
  not one.overlaps(other)
    and tab.bounding_boxes(css(words_and_controls))
      .all(box => not box.overlaps(one) and not box.overlaps(other))
}

test "with the breeze to the left, the buttons hang baskets where a drag can carry them" {
  set_time_limit(6m)
  (width, height) = each((1280, 600), (1366, 650))
  tab = open_street()
  tab.set_gpu_drawing(false)

  // The clicks come before the new window's first frame.
  tab.resize(width, height)
  tab.type("Breeze", "-40")
  for button in ["Honeysuckle", "Jasmine", "Follow a moth"] { tab.click(button) }
  wait(125ms)
  (honeysuckle, jasmine) = hung_places(tab, ["h", "j"], -40)
  expect are_in_the_clear(tab, honeysuckle, jasmine)

  drag(tab, honeysuckle, vec2(-40, -70))
  drag(tab, jasmine, vec2(30, -40))
  skip(tab, 750ms)
  expect has_baskets_at(tab, vec2(-40, -70), vec2(30, -40))
  expect chosen_rhythms(tab) == ["Natural", "Natural", "Natural"]
}

test "on a phone, keys hang baskets where a finger can carry them" {
  set_time_limit(6m)
  (width, height, keys, lean) = each(
    (320, 568, ["h", "j", "f"], none),
    (380, 740, ["j", "f", "h"], some(-40)),
    (568, 320, ["f", "j", "h"], some(-40)),
    (667, 375, ["h", "j", "f"], none),
  )
  tab = open_street(width: width, height: height, has_touch_screen: true)
  tab.set_gpu_drawing(false)
  if lean is some(degrees) { tab.type("Breeze", "{degrees}") }
  for key in keys {
    tab.press(key)
    wait(125ms)
  }

  (honeysuckle, jasmine) = hung_places(tab, keys, lean)
  expect are_in_the_clear(tab, honeysuckle, jasmine)

  for (from, to) in [(honeysuckle, vec2(-25, -85)), (jasmine, vec2(25, -85))] {
    touch(tab, from, 1)
    slide(tab, to, 1)
    tab.finger_up()
  }

  skip(tab, 750ms)
  expect has_baskets_at(tab, vec2(-25, -85), vec2(25, -85))
}

test "in any window and either breeze, keys hang both baskets clear of all that comes to show" {
  set_time_limit(6m)
  tab = open_street(has_touch_screen: each(false, true))
  tab.set_gpu_drawing(false)
  for key in ["h", "j", "f", "p"] { tab.press(key) }
  wait(125ms)

  var hidden = List<Text>()
  for width in [320, 401, 568, 641, 844, 1001, 1440] {
    for height in [320, 375, 481, 568, 900] {
      if max(width, height) < 568 { continue }
      tab.resize(width, height)
      for (keys, lean) in [
        (["h", "j"], 40),
        (["j", "h"], 40),
        (["h", "j"], -2),
        (["j", "h"], -72),
      ] {
        (honeysuckle, jasmine) = hung_places(tab, keys, lean)
        if not are_in_the_clear(tab, honeysuckle, jasmine) {
          hidden.push("{width}x{height} at {lean}")
        }
      }
    }
  }

  expect hidden == []
}
