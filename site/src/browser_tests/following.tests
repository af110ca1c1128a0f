// The moth in the spotlight.
import test_tabs { becomes_true, css, wait }
import ../helpers { play }
import ../spotlight { Spotlight }
import ./looking {
  doing, first_grate, is_inside, is_white, line_of, share_of, some_of, twin_so_far,
}
import ./steps { open_street, skip }

with test_tabs

// ---- Follow a moth ----

test "a moth that's followed has a white thread, and a card that tells of it" {
  set_time_limit(4m)
  tab = open_street()
  var twin = twin_so_far().0
  var spotlight = Spotlight.new(twin)
  tab.click("Follow a moth")
  skip(tab, 1875ms)
  play(edit twin, edit spotlight, 60)
  track = spotlight.track.map(mark => mark.at)
  expect share_of(tab, some_of(track), is_white) > 0.9

  mind = twin.moths[spotlight.number].mind
  gaps = mind.search.usual_gaps.map(gap => "{(F64(gap) / 30.0).to_fixed(2)} s")
  expect tab.texts(css(".moth h2")) == ["Moth {(spotlight.number + 1).with_commas()}"]
  expect tab.texts(css(".moth dd")) == gaps + ["{mind.tank.carried.with_commas()} of 3,000"]
  expect tab.texts(css(".memories dt")) == ["Violet", "Honeysuckle", "Jasmine"]
  expect gaps[0] != gaps[1] and tab.texts(css(".moth [aria-current=true] dt")) == ["Violet"]
  expect tab.count(css(".moth rect")) > 0

  tab.click("Follow a moth")
  wait(125ms)
  expect tab.count(css(".moth")) == 0
}

// ---- Hunt again ----

test "a held A ends a pause, and puts the moth down once, with a new thread" {
  set_time_limit(4m)
  tab = open_street()
  var twin = twin_so_far().0, spotlight = Spotlight.new(twin)
  tab.press("f")
  skip(tab, 1875ms)
  play(edit twin, edit spotlight, 60)
  old_track = some_of(spotlight.track.map(mark => mark.at))
  expect share_of(tab, old_track, is_white) > 0.9

  tab.set_gpu_drawing(false)
  tab.press("p")
  tab.key_down("a")
  for _ in 0..10 {
    wait(125ms)
    tab.key_repeat("a")
  }

  tab.key_up("a")
  skip(tab, 625ms)
  spotlight.hunt_again(edit twin)
  play(edit twin, edit spotlight, 60)
  new_track = some_of(spotlight.track.map(mark => mark.at))
  expect tab.is_visible("Pause") and share_of(tab, new_track, is_white) > 0.9
  expect share_of(tab, old_track, is_white) < 0.15
  expect share_of(tab, line_of(old_track[19], new_track[0]), is_white) < 0.2

  fuel = twin.moths[spotlight.number].mind.tank.carried
  expect fuel <= 1440 and tab.texts(css(".moth dd"))[3] == "{fuel.with_commas()} of 3,000"
}

test "Hunt again clears the moth's card but for its gaps, and a held Enter counts once" {
  set_time_limit(4m)
  tab = open_street()
  tab.set_gpu_drawing(false)
  tab.press("f")
  wait(2s)
  tab.press("p")

  // At this rate a frame has no tick in it, so the card shows the moth just as it arrives.
  tab.set_frame_rate(240)
  wait(130ms)
  gaps = tab.texts(css(".memories dd"))
  expect tab.count(css(".moth rect")) > 0 and tab.count(css(".moth [aria-current=true]")) == 1
  tab.focus("Hunt again")
  tab.key_down("enter")
  wait(9ms)
  expect doing(tab) == "Roaming, with no scent" and tab.texts(css(".memories dd")) == gaps
  expect tab.count(css(".moth rect")) == 0 and tab.count(css(".moth [aria-current=true]")) == 0

  tab.set_frame_rate(8)
  expect becomes_true(20s, () => tab.count(css(".moth rect")) >= 3)
  tab.key_repeat("enter")
  wait(125ms)
  expect tab.count(css(".moth rect")) >= 3
}

test "turning the spotlight off and on picks afresh, even in the middle of a hunt" {
  set_time_limit(4m)
  tab = open_street(width: 380, height: 740)
  tab.set_gpu_drawing(false)
  tab.press("f")
  wait(250ms)
  tab.press("a")
  wait(125ms)
  hunter = tab.texts(css(".moth h2"))
  for key in ["f", "f"] { tab.press(key) }
  expect tab.texts(css(".moth h2")) != hunter and doing(tab) == "Surging upwind"
}

test "on a phone a finger can tap Hunt again, and the tap doesn't reach the street" {
  set_time_limit(4m)
  (width, height) = each((320, 568), (380, 740), (667, 375))
  tab = open_street(width: width, height: height, has_touch_screen: true)
  tab.set_gpu_drawing(false)
  for key in ["h", "j", "f", "p"] { tab.press(key) }
  wait(125ms)
  (card, button) = (tab.bounding_box(css(".moth")), tab.bounding_box("Hunt again"))
  expect is_inside(button, card) and button.height >= 32.0
  expect not button.overlaps(tab.bounding_box(css(".moth h2")))
  others = tab.bounding_boxes(css("[data-part]:not(.moth)"))
  expect others.size == 4
  expect (others + [first_grate(tab, width, height)]).all(box => not card.overlaps(box))

  // A tap that reached the street would hang the jasmine again.
  for key in ["j", "p"] { tab.press(key) }
  tab.tap("Hunt again")
  wait(125ms)
  expect tab.is_visible("Pause") and tab.count(css(".following dt")) == 2
}

test "while the moth is falling or sipping dew, neither A nor its button does anything" {
  set_time_limit(6m)
  tab = open_street()
  tab.set_gpu_drawing(false)
  tab.press("f")
  wait(125ms)

  // It's sent back before it can ever reach the grate, so it runs dry within 51 seconds.
  for _ in 0..102 {
    if tab.is_disabled("Hunt again") { break }
    tab.click("Hunt again")
    wait(500ms)
  }

  for state in ["Out of fuel, and falling", "Sipping dew"] {
    expect becomes_true(3s, () => doing(tab) == state)
    tab.press("p")
    wait(500ms)
    before = tab.screen()
    tab.press("a")

    // A test can't aim at a disabled button, so the finger aims at that part of the card.
    (card, button) = (tab.bounding_box(css(".moth")), tab.bounding_box("Hunt again"))
    tab.finger_down(css(".moth"), button.x - card.x + 20.0, button.y - card.y + 16.0)
    tab.finger_up()
    wait(500ms)
    expect tab.is_disabled("Hunt again") and tab.is_visible("Play") and tab.screen() == before
    tab.press("p")
  }
}
