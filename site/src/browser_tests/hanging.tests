// A button or a key hangs a basket clear of the words and controls.
import page { Rect }
import shading { Vec2, vec2 }
import test_tabs { BoundingBox, BrowserTab, css, wait }
import ../overlay
import ../world { World }
import ./looking { chosen_rhythms, has_baskets_at, pixel_of }
import ./steps { drag, open_street, skip, slide, touch }

with test_tabs

fn rect_of(tab: BrowserTab, selector: Str) -> Rect {
  box = tab.bounding_box(css(selector))
  Rect { x: box.x, y: box.y, width: box.width, height: box.height }
}

// Where the page's window would have the honeysuckle and the jasmine, if keys hung them in turn.
fn hung_places(tab: BrowserTab, keys: [Str], lean: Int?) -> (Vec2, Vec2) {
  window = rect_of(tab, "canvas")
  covers = overlay.rooms.map(room => overlay.cover_of(rect_of(tab, room), window))
  var twin = World.new(F32(window.width / window.height), 1, moths: 0)
  if lean is some(degrees) { twin.lean_breeze(F32(degrees).to_radians()) }
  for key in keys {
    if key == "h" { twin.toggle_rival(:honeysuckle, covers) }
    if key == "j" { twin.toggle_rival(:jasmine, covers) }
  }

  places = twin.rivals().sorted_by(rival => Int(rival.scent)).map(rival => rival.at)
  (places[0], places[1])
}

// All that's drawn of a basket, from the top of its chains to the tips of its tendrils.
fn basket_box(tab: BrowserTab, at: Vec2) -> BoundingBox {
  (left, top) = pixel_of(tab, at - vec2(5, 7.9))
  (right, bottom) = pixel_of(tab, at + vec2(5, 7.5))
  BoundingBox { x: left, y: top, width: right - left, height: bottom - top }
}

fn are_in_the_clear(tab: BrowserTab, honeysuckle: Vec2, jasmine: Vec2) -> Bool {
  (one, other) = (basket_box(tab, honeysuckle), basket_box(tab, jasmine))
  parts = tab.bounding_boxes(css("[data-part]"))
  expect parts.size == 5
  not one.overlaps(other) and parts.all(box => not box.overlaps(one) and not box.overlaps(other))
}

test "with the breeze to the left, the buttons hang baskets where a drag can carry them" {
  set_time_limit(6m)
  (width, height) = each((1280, 600), (1366, 650))
  tab = open_street()
  tab.set_gpu_drawing(false)

  // The clicks come before the new window's first frame.
  tab.resize(width, height)
  tab.type("Breeze", "-40")
  for button in ["Honeysuckle", "Jasmine", "Follow a moth"] { tab.click(button) }
  wait(125ms)
  (honeysuckle, jasmine) = hung_places(tab, ["h", "j"], -40)
  expect are_in_the_clear(tab, honeysuckle, jasmine)

  drag(tab, honeysuckle, vec2(-40, -70))
  drag(tab, jasmine, vec2(30, -40))
  skip(tab, 750ms)
  expect has_baskets_at(tab, vec2(-40, -70), vec2(30, -40))
  expect chosen_rhythms(tab) == ["Natural", "Natural", "Natural"]
}

test "on a phone, keys hang baskets where a finger can carry them" {
  set_time_limit(6m)
  (width, height, keys, lean) = each(
    (320, 568, ["h", "j", "f"], none),
    (380, 740, ["j", "f", "h"], some(-40)),
    (568, 320, ["f", "j", "h"], some(-40)),
    (667, 375, ["h", "j", "f"], none),
  )
  tab = open_street(width: width, height: height, has_touch_screen: true)
  tab.set_gpu_drawing(false)
  if lean is some(degrees) { tab.type("Breeze", "{degrees}") }
  for key in keys {
    tab.press(key)
    wait(125ms)
  }

  (honeysuckle, jasmine) = hung_places(tab, keys, lean)
  expect are_in_the_clear(tab, honeysuckle, jasmine)

  for (from, to) in [(honeysuckle, vec2(-25, -85)), (jasmine, vec2(25, -85))] {
    touch(tab, from, 1)
    slide(tab, to, 1)
    tab.finger_up()
  }

  skip(tab, 750ms)
  expect has_baskets_at(tab, vec2(-25, -85), vec2(25, -85))
}

test "in any window and either breeze, keys hang both baskets clear of all that comes to show" {
  set_time_limit(6m)
  tab = open_street(has_touch_screen: each(false, true))
  tab.set_gpu_drawing(false)
  for key in ["h", "j", "f", "p"] { tab.press(key) }
  wait(125ms)

  var hidden = List<Text>()
  for width in [320, 401, 568, 641, 844, 1001, 1440] {
    for height in [320, 375, 481, 568, 900] {
      if max(width, height) < 568 { continue }
      tab.resize(width, height)
      for (keys, lean) in [
        (["h", "j"], 40),
        (["j", "h"], 40),
        (["h", "j"], -2),
        (["j", "h"], -72),
      ] {
        (honeysuckle, jasmine) = hung_places(tab, keys, lean)
        if not are_in_the_clear(tab, honeysuckle, jasmine) {
          hidden.push("{width}x{height} at {lean}")
        }
      }
    }
  }

  expect hidden == []
}
