import page { Rect }
import shading { Vec2, vec2 }
import test_tabs { BoundingBox, BrowserTab, becomes_true, css, open_tab, wait }
import ./helpers { play }
import ./overlay
import ./show { head_start_ticks }
import ./spotlight { Spotlight }
import ./street
import ./world { World }
import ./browser_tests/looking {
  across, chosen_rhythms, color_at, doing, first_grate, has_baskets_at, has_grate_at, is_golden,
  is_inside, is_violet, is_white, line_of, pixel_of, place_of, share_of, some_of, twin_so_far,
}
import ./browser_tests/steps {
  choice, drag, hold, open_street, open_wide_street, point_at, skip, slide, tap, touch, turn,
}

with test_tabs

test "a browser without WebGPU is told so" {
  tab = open_tab("/")
  expect tab.is_visible("This page needs WebGPU.")
}

test "the page shows the swarm's own figures, and holds them still while it's paused" {
  set_time_limit(4m)
  tab = open_street()
  tab.set_gpu_drawing(false)
  tab.click("Pause")
  wait(1s)
  twin = twin_so_far().0
  tanks = twin.moths.map(moth => moth.mind.tank)
  (carried, burned) = (tanks.sum(tank => tank.carried), tanks.sum(tank => tank.burned))
  expect tab.texts(css(".tally dt")) == ["After violet", "Fuel drunk", "= carried", "+ burned"]
  figures = tab.texts(css(".tally dd"))
  expect figures == [
    "{twin.moths.count(moth => moth.mind.search.trail is not none)} moths",
    (carried + burned).with_commas(),
    carried.with_commas(),
    burned.with_commas(),
  ]

  tab.click("Play")
  wait(1s)
  expect tab.texts(css(".tally dd")) != figures
}

test "someone who asks for less motion gets a still picture, until they touch it" {
  set_time_limit(4m)
  tab = open_street(wants_less_motion: true)
  expect tab.is_visible("Play") and not tab.is_visible("Pause")

  // The picture is whole, with steam in it, though no time has passed since its head start.
  var twin = World.new(1.6, 1)
  for _ in 0..head_start_ticks { twin.tick() }
  steam = some_of(twin.plumes[0].puffs.filter(puff => puff.strength() > 0.9).map(puff => puff.at))
  expect share_of(tab, steam, is_violet) > 0.7
  colors = steam.map(at => color_at(tab, at))

  // A pointer that only passes over it isn't a touch.
  point_at(tab, vec2(0, -70))
  point_at(tab, vec2(20, -60))
  skip(tab, 2s)
  burned = twin.moths.sum(moth => moth.mind.tank.burned).with_commas()
  expect steam.map(at => color_at(tab, at)) == colors
  expect tab.texts(css(".ledger dd"))[2] == burned

  tab.set_gpu_drawing(false)
  tap(tab, vec2(0, -20))
  wait(1s)
  expect tab.is_visible("Pause") and tab.texts(css(".ledger dd"))[2] != burned
}

test "the swarm keeps its fuel and what it has learned through a new window and a new GPU" {
  set_time_limit(4m)
  tab = open_street()
  tab.set_gpu_drawing(false)
  tab.click("Follow a moth")
  wait(1s)
  tab.click("Pause")
  wait(500ms)
  figures = tab.texts(css("dd"))
  expect figures.size == 8

  tab.resize(360, 720)
  wait(500ms)
  expect tab.texts(css("dd")) == figures
  tab.lose_gpu(missing_for: 1s)
  wait(3s)
  expect tab.texts(css("dd")) == figures
}

test "a paused exposure is still there after the window grows a little" {
  set_time_limit(4m)
  tab = open_street()
  tab.click("Pause")
  tab.resize(800, 501)
  wait(250ms)
  expect share_of(tab, some_of(twin_so_far().1), is_golden) > 0.6
}

test "the tracks keep their places in any window, and a paused picture comes back exactly" {
  set_time_limit(4m)
  tab = open_street()
  tab.click("Pause")
  wait(125ms)
  surges = twin_so_far().1
  (all_over, central) = (some_of(surges), some_of(surges.filter(at => at.x < 35)))
  colors = all_over.map(at => color_at(tab, at))
  for (width, height, pixel_ratio) in [(1000, 450, 1.0), (400, 250, 2.5), (380, 760, 1.0)] {
    tab.resize(width, height, pixel_ratio: pixel_ratio)
    wait(125ms)
    expect share_of(tab, central, is_golden) > 0.6
  }

  tab.resize(800, 500)
  wait(125ms)
  expect all_over.map(at => color_at(tab, at)) == colors

  // They also last when the moths fly on in a new window.
  tab.resize(420, 700)
  tab.click("Play")
  wait(250ms)
  expect share_of(tab, central, is_golden) > 0.6
}

test "the grate is still in sight when a paused window is turned upright" {
  set_time_limit(4m)
  tab = open_street(wants_less_motion: true)
  tab.resize(500, 800)
  wait(250ms)

  // No steam has risen from its new place yet, so it's dimmer than `has_grate_at` expects.
  expect share_of(tab, line_of(vec2(-34.7, -14.3), vec2(-29.3, -14.3)), is_violet) > 0.25
}

test "the toolbar hangs a rival and takes it down" {
  set_time_limit(4m)
  tab = open_street()
  tab.set_gpu_drawing(false)
  tab.click("Jasmine")
  wait(125ms)
  expect tab.texts(css(".following dt")) == ["After violet", "After jasmine"]
  expect tab.texts(css(".toolbar [aria-pressed=true]")) == ["Jasmine"]
  tab.click("Jasmine")
  wait(125ms)
  expect tab.texts(css(".following dt")) == ["After violet"]
}

test "a moth that's followed has a white thread, and a card that tells of it" {
  set_time_limit(4m)
  tab = open_street()
  var twin = twin_so_far().0
  var spotlight = Spotlight.new(twin)
  tab.click("Follow a moth")
  skip(tab, 1875ms)
  play(edit twin, edit spotlight, 60)
  track = spotlight.track.map(mark => mark.at)
  expect share_of(tab, some_of(track), is_white) > 0.9

  mind = twin.moths[spotlight.number].mind
  gaps = mind.search.usual_gaps.map(gap => "{(F64(gap) / 30.0).to_fixed(2)} s")
  expect tab.texts(css(".moth h2")) == ["Moth {(spotlight.number + 1).with_commas()}"]
  expect tab.texts(css(".moth dd")) == gaps + ["{mind.tank.carried.with_commas()} of 3,000"]
  expect tab.texts(css(".memories dt")) == ["Violet", "Honeysuckle", "Jasmine"]
  expect gaps[0] != gaps[1] and tab.texts(css(".moth [aria-current=true] dt")) == ["Violet"]
  expect tab.count(css(".moth rect")) > 0

  tab.click("Follow a moth")
  wait(125ms)
  expect tab.count(css(".moth")) == 0
}

test "the keys move the grate, hang a rival, send a gust and open the help" {
  set_time_limit(4m)
  tab = open_street()
  tab.set_gpu_drawing(false)
  for key in ["p", "right", "right", "right", "left", "h", "g"] { tab.press(key) }
  skip(tab, 1s)
  expect has_grate_at(tab, vec2(-36.8, -15))
  expect tab.texts(css(".toolbar [aria-pressed=true]")) == ["Honeysuckle"]
  expect tab.value("Breeze") != "60"

  tab.press("?")
  expect tab.is_visible("Send a gust through the steam")
  expect tab.is_visible("Give the grate its next rhythm")
  expect tab.is_visible("Give the newest basket its next rhythm")
  expect tab.has_text(css("dialog"), "Pulsing is half a second of steam")
  row = tab.texts(css("dialog dt")).find("Send it to hunt again") else panic("it isn't listed")
  expect tab.texts(css("dialog dd"))[row] == "A"
  tab.click("Back to the street")
  expect not tab.is_visible("Send a gust through the steam")
}

test "the keys move the grate across the road, and the newest basket through the air" {
  set_time_limit(4m)
  tab = open_street()
  tab.set_gpu_drawing(false)
  for key in ["down", "down", "up", "right", "right", "right"] { tab.press("shift+{key}") }
  for key in ["down", "down", "up", "h", "j"] { tab.press(key) }
  for key in ["up", "up", "up", "up", "down", "left", "right", "right"] { tab.press("shift+{key}") }
  skip(tab, 1s)
  expect has_grate_at(tab, vec2(-52.8, -11))

  // They were hung at (-64, -32.8), just below the room for a moth's card, and at (8, -33).
  expect has_baskets_at(tab, vec2(-64, -32.8), vec2(16, -57))
}

test "the help opens at its top, however short the window is" {
  set_time_limit(4m)
  tab = open_street()
  tab.set_gpu_drawing(false)
  for height in [320, 500, 650, 1000] {
    tab.resize(800, height)
    tab.press("?")
    wait(500ms)
    expect tab.bounding_box(css("dialog h2")).y >= tab.bounding_box(css("dialog")).y
    tab.press("escape")
    wait(500ms)
    expect tab.count(css("dialog")) == 0
  }
}

test "however long a key is held, it switches once, while an arrow goes on moving the grate" {
  set_time_limit(4m)
  tab = open_street()
  tab.set_gpu_drawing(false)
  for repeats in 1..=4 {
    for key in ["h", "j", "f", "p"] { hold(tab, key, repeats) }
    wait(125ms)
    expect tab.count(css(".toolbar [aria-pressed=true]")) == 3 and tab.is_visible("Play")

    for key in ["p", "h", "j", "f"] { hold(tab, key, repeats) }
    wait(125ms)
    expect tab.count(css(".toolbar [aria-pressed=true]")) == 0 and tab.is_visible("Pause")
  }

  hold(tab, "right", 3)
  skip(tab, 1s)
  expect has_grate_at(tab, vec2(-20.8, -15))
}

test "on a phone the controls fit, and the street is drawn to the new shape" {
  set_time_limit(4m)
  tab = open_street()
  tab.resize(360, 720)
  skip(tab, 1s)
  (bar, title, tally) = (
    tab.bounding_box(css(".toolbar")),
    tab.bounding_box(css("header")),
    tab.bounding_box(css(".tally")),
  )
  expect bar.x >= 0.0 and bar.x + bar.width <= 360.0 and title.x + title.width <= tally.x

  // The window is now 76 units wide, with a lamp just right of its middle.
  expect tab.color_at(css("canvas"), 184.7, 523.4).r > 220
}

test "in any window, the words and controls keep clear of each other and of the grate" {
  set_time_limit(4m)
  tab = open_street()
  tab.set_gpu_drawing(false)
  for key in ["h", "j", "f", "p"] { tab.press(key) }
  wait(125ms)

  var clashes = List<Text>()
  for width in [320, 360, 380, 401, 480, 568, 640, 641, 667, 844, 1000, 1001, 1440] {
    for height in [320, 361, 375, 430, 480, 481, 561, 568, 740, 900] {
      if max(width, height) < 568 { continue }
      tab.resize(width, height)
      var boxes: List<(Str, BoundingBox)> = [("grate", first_grate(tab, width, height))]
      is_folded = tab.is_visible(css(".unfold"))
      expect is_folded != tab.is_visible(css(".rhythms"))
      for name in [
        "header",
        ".tally",
        ".moth",
        ".toolbar",
        if is_folded { ".unfold" } else { ".rhythms" },
      ] {
        box = tab.bounding_box(css(name))
        expect is_inside(box, tab.bounding_box(css("canvas")))
        for (other, its_box) in boxes {
          if box.overlaps(its_box) { clashes.push("{name} and {other} at {width}x{height}") }
        }

        boxes.push((name, box))
      }
    }
  }

  expect clashes == []
}

test "a scent's chart and median are those of its followers, and a dash until it has some" {
  set_time_limit(4m)
  tab = open_street()
  tab.set_gpu_drawing(false)
  tab.click("Pause")
  tab.resize(1040, 650)
  wait(1s)
  followers = twin_so_far().0.moths.filter(moth => moth.mind.search.trail == :violet)
  gaps = followers.map(moth => moth.mind.search.usual_gaps[0]).sorted()
  median = F64(gaps[(gaps.size - 1) / 2]) / 30.0
  expect tab.texts(css(".source p")) == ["median {median.to_fixed(2)} s"]

  counts = List.filled_by(15, k => gaps.count(gap => k * 6 < gap <= k * 6 + 6))
  (bars, tallest) = (tab.bounding_boxes(css(".source rect")), counts.max() else 0)
  expect bars.size == 15
  for k, count in counts {
    expect bars[k].height.is_near(28.0 * F64(count) / F64(tallest), 1.0)
    expect (bars[k].height > 0.0) == (count > 0) and (k == 0 or bars[k].x > bars[k - 1].x)
  }

  // At this rate a frame has no tick in it, so no moth has had time to smell the new basket.
  tab.set_frame_rate(240)
  wait(130ms)
  tab.click("Honeysuckle")
  wait(9ms)
  expect tab.texts(css(".source h3")) == ["Violet", "Honeysuckle"]
  expect tab.texts(css(".source b"))[1] == "–"
}

test "a click chooses one source's rhythm, and it lasts through a move and a new window" {
  set_time_limit(4m)
  tab = open_wide_street()
  for key in ["j", "h"] { tab.press(key) }
  wait(125ms)
  expect chosen_rhythms(tab) == ["Natural", "Natural", "Natural"]
  for (scent, rhythm) in [("violet", "Slow"), ("honeysuckle", "Steady"), ("jasmine", "Pulsing")] {
    tab.click(choice(scent, rhythm))
  }

  for key in ["right", "shift+up"] { tab.press(key) }
  tab.resize(700, 900)
  wait(500ms)
  expect chosen_rhythms(tab) == ["Slow", "Steady", "Pulsing"]
}

test "choosing a rhythm ends a pause, and keeps the exposure" {
  set_time_limit(4m)
  tab = open_street()
  tab.click("Pause")
  tab.resize(800, 600)
  tab.click(choice("violet", "Slow"))
  wait(125ms)
  expect tab.is_visible("Pause") and chosen_rhythms(tab) == ["Slow"]
  expect share_of(tab, some_of(twin_so_far().1.filter(at => at.x < 35)), is_golden) > 0.6
}

test "R and Shift+R count once however long they're held, and a basket starts again on Natural" {
  set_time_limit(4m)
  tab = open_wide_street()
  tab.press("shift+r")
  wait(125ms)
  expect chosen_rhythms(tab) == ["Natural"]

  tab.click("Honeysuckle")
  tab.key_down("shift")
  hold(tab, "r", 10)
  tab.key_up("shift")
  wait(125ms)
  expect chosen_rhythms(tab) == ["Natural", "Steady"]

  for key in ["h", "h"] { tab.press(key) }
  for expected in ["Steady", "Pulsing", "Slow", "Natural"] {
    tab.press("p")
    hold(tab, "r", 10)
    wait(125ms)
    expect chosen_rhythms(tab) == [expected, "Natural"] and tab.is_visible("Pause")
  }
}

test "on a phone the charts unfold whole, and a finger can choose every source's rhythm" {
  set_time_limit(4m)
  tab = open_street()
  tab.set_gpu_drawing(false)
  for key in ["h", "j", "f"] { tab.press(key) }
  for (width, height, rhythm) in [(320, 568, "Slow"), (380, 740, "Steady"), (667, 375, "Pulsing")] {
    tab.resize(width, height)
    wait(125ms)
    expect not tab.is_visible(css(".source"))
    tab.tap("Rhythms")
    wait(250ms)

    panel = tab.bounding_box(css(".unfolded"))
    expect is_inside(panel, tab.bounding_box(css("canvas")))
    charts = tab.bounding_boxes(css(".unfolded figure"))
    buttons = tab.bounding_boxes(css(".unfolded .choices button"))
    expect charts.size == 3 and charts.all(box => is_inside(box, panel) and box.width >= 120.0)
    expect buttons.size == 12 and buttons.all(box => is_inside(box, panel) and box.height >= 32.0)

    for scent in ["violet", "honeysuckle", "jasmine"] {
      tab.tap(css(".unfolded .scent-{scent} button", text: rhythm))
    }

    wait(125ms)
    expect chosen_rhythms(tab) == [rhythm, rhythm, rhythm]
    tab.tap("Fold away")
  }
}

// A test can only read the canvas's colors, so how dark the backing is has to be seen in a picture.
test "on a phone the swarm's figures lie well inside their backing" {
  set_time_limit(4m)
  tab = open_street()
  tab.set_gpu_drawing(false)
  for key in ["h", "j"] { tab.press(key) }
  for (width, height) in [(320, 568), (380, 740), (667, 375)] {
    tab.resize(width, height)
    wait(1s)
    backing = tab.bounding_box(css(".tally"))
    middle = BoundingBox {
      x: backing.x + 6.0,
      y: backing.y + 6.0,
      width: backing.width - 12.0,
      height: backing.height - 12.0,
    }

    figures = tab.bounding_boxes(css(".tally dt, .tally dd"))
    expect figures.size == 12 and figures.all(box => is_inside(box, middle))
  }
}

test "a held A ends a pause, and puts the moth down once, with a new thread" {
  set_time_limit(4m)
  tab = open_street()
  var twin = twin_so_far().0, spotlight = Spotlight.new(twin)
  tab.press("f")
  skip(tab, 1875ms)
  play(edit twin, edit spotlight, 60)
  old_track = some_of(spotlight.track.map(mark => mark.at))
  expect share_of(tab, old_track, is_white) > 0.9

  tab.set_gpu_drawing(false)
  tab.press("p")
  tab.key_down("a")
  for _ in 0..10 {
    wait(125ms)
    tab.key_repeat("a")
  }

  tab.key_up("a")
  skip(tab, 625ms)
  spotlight.hunt_again(edit twin)
  play(edit twin, edit spotlight, 60)
  new_track = some_of(spotlight.track.map(mark => mark.at))
  expect tab.is_visible("Pause") and share_of(tab, new_track, is_white) > 0.9
  expect share_of(tab, old_track, is_white) < 0.15
  expect share_of(tab, line_of(old_track[19], new_track[0]), is_white) < 0.2

  fuel = twin.moths[spotlight.number].mind.tank.carried
  expect fuel <= 1440 and tab.texts(css(".moth dd"))[3] == "{fuel.with_commas()} of 3,000"
}

test "A leaves a pause alone if no moth is followed, and keeps the exposure if one is" {
  set_time_limit(4m)
  tab = open_street()
  tab.set_gpu_drawing(false)
  tab.press("p")
  wait(500ms)
  before = tab.screen()
  tab.press("a")
  wait(500ms)
  expect tab.is_visible("Play") and tab.screen() == before

  // The spotlight is turned off again, since it dims the tracks.
  for key in ["f", "a", "f"] { tab.press(key) }
  skip(tab, 125ms)
  expect share_of(tab, some_of(twin_so_far().1), is_golden) > 0.6
}

test "Hunt again clears the moth's card but for its gaps, and a held Enter counts once" {
  set_time_limit(4m)
  tab = open_street()
  tab.set_gpu_drawing(false)
  tab.press("f")
  wait(2s)
  tab.press("p")

  // At this rate a frame has no tick in it, so the card shows the moth just as it arrives.
  tab.set_frame_rate(240)
  wait(130ms)
  gaps = tab.texts(css(".memories dd"))
  expect tab.count(css(".moth rect")) > 0 and tab.count(css(".moth [aria-current=true]")) == 1
  tab.focus("Hunt again")
  tab.key_down("enter")
  wait(9ms)
  expect doing(tab) == "Roaming, with no scent" and tab.texts(css(".memories dd")) == gaps
  expect tab.count(css(".moth rect")) == 0 and tab.count(css(".moth [aria-current=true]")) == 0

  tab.set_frame_rate(8)
  expect becomes_true(20s, () => tab.count(css(".moth rect")) >= 3)
  tab.key_repeat("enter")
  wait(125ms)
  expect tab.count(css(".moth rect")) >= 3
}

test "on a phone a finger can tap Hunt again, and the tap doesn't reach the street" {
  set_time_limit(4m)
  (width, height) = each((320, 568), (380, 740), (667, 375))
  tab = open_street(width: width, height: height, has_touch_screen: true)
  tab.set_gpu_drawing(false)
  for key in ["h", "j", "f", "p"] { tab.press(key) }
  wait(125ms)
  (card, button) = (tab.bounding_box(css(".moth")), tab.bounding_box("Hunt again"))
  expect is_inside(button, card) and button.height >= 32.0
  expect not button.overlaps(tab.bounding_box(css(".moth h2")))
  others = tab.bounding_boxes(css("header, .tally, .unfold, .toolbar"))
  expect (others + [first_grate(tab, width, height)]).all(box => not card.overlaps(box))

  // A tap that reached the street would hang the jasmine again.
  for key in ["j", "p"] { tab.press(key) }
  tab.tap("Hunt again")
  wait(125ms)
  expect tab.is_visible("Pause") and tab.count(css(".following dt")) == 2
}

test "while the moth is falling or sipping dew, neither A nor its button does anything" {
  set_time_limit(6m)
  tab = open_street()
  tab.set_gpu_drawing(false)
  tab.press("f")
  wait(125ms)

  // It's sent back before it can ever reach the grate, so it runs dry within 51 seconds.
  for _ in 0..102 {
    if tab.is_disabled("Hunt again") { break }
    tab.click("Hunt again")
    wait(500ms)
  }

  for state in ["Out of fuel, and falling", "Sipping dew"] {
    expect becomes_true(3s, () => doing(tab) == state)
    tab.press("p")
    wait(500ms)
    before = tab.screen()
    tab.press("a")

    // A test can't aim at a disabled button, so the finger aims at that part of the card.
    (card, button) = (tab.bounding_box(css(".moth")), tab.bounding_box("Hunt again"))
    tab.finger_down(css(".moth"), button.x - card.x + 20.0, button.y - card.y + 16.0)
    tab.finger_up()
    wait(500ms)
    expect tab.is_disabled("Hunt again") and tab.is_visible("Play") and tab.screen() == before
    tab.press("p")
  }
}

// Returns where the honeysuckle and the jasmine are. Both are too far out for an upright window.
fn hang_both_on_the_right(tab: BrowserTab) -> (Vec2, Vec2) {
  (honeysuckle, jasmine) = (place_of(tab, 560.0, 200.0), place_of(tab, 690.0, 200.0))
  for at in [honeysuckle, jasmine] { tap(tab, at) }
  skip(tab, 3s)
  (honeysuckle, jasmine)
}

test "a paused phone that's turned upright and back has its three sources where they were" {
  set_time_limit(4m)
  tab = open_street(width: 844, height: 390)
  (honeysuckle, jasmine) = hang_both_on_the_right(tab)
  grate = vec2(place_of(tab, 143.5, 0.0).x, -15)
  tab.click("Pause")
  wait(125ms)
  places = [grate, honeysuckle, jasmine].flat_map(at => across(at)) + line_of(grate, jasmine)
  colors = places.map(at => color_at(tab, at))
  turn(tab, 390, 844)
  turn(tab, 844, 390)
  expect places.map(at => color_at(tab, at)) == colors

  tab.click("Play")
  skip(tab, 1s)
  expect has_grate_at(tab, grate) and has_baskets_at(tab, honeysuckle, jasmine)
}

test "a paused window that narrows and widens again has its grate where it was" {
  set_time_limit(4m)
  tab = open_street()
  tab.click("Pause")
  wait(125ms)
  grate = vec2(place_of(tab, 136.0, 0.0).x, -15)
  colors = across(grate).map(at => color_at(tab, at))
  turn(tab, 380, 760)
  turn(tab, 800, 500)
  expect across(grate).map(at => color_at(tab, at)) == colors

  tab.click("Play")
  skip(tab, 1s)
  expect has_grate_at(tab, grate)
}

test "a playing phone that's turned keeps its baskets apart, and puts back what wasn't moved" {
  set_time_limit(4m)
  tab = open_street(width: 844, height: 390)
  (honeysuckle, jasmine) = hang_both_on_the_right(tab)
  tab.resize(390, 844)
  skip(tab, 1s)
  expect has_grate_at(tab, vec2(-32, -15))
  expect has_baskets_at(tab, vec2(32, honeysuckle.y), vec2(20, jasmine.y))

  tab.press("right")
  skip(tab, 1s)
  expect has_grate_at(tab, vec2(-24, -15))

  tab.resize(844, 390)
  skip(tab, 1s)
  expect has_grate_at(tab, vec2(-24, -15)) and has_baskets_at(tab, honeysuckle, jasmine)
}

// These places are only lit if the street is drawn to the window's own shape.
fn has_round_moon(tab: BrowserTab) -> Bool {
  window = tab.bounding_box(css("canvas"))
  size = street.view_for(F32(window.width / window.height)).size
  moon = vec2(size.x * -0.14, -45 - size.y * 0.4)
  [vec2(-2.7, 0), vec2(0, 3)].all(offset => color_at(tab, moon + offset).b > 150)
    and [vec2(-4.5, 0), vec2(0, 4.5)].all(offset => color_at(tab, moon + offset).b < 130)
}

test "a phone that sleeps one way up and wakes the other has the same swarm, in the new shape" {
  set_time_limit(4m)
  tab = open_street()
  tab.set_gpu_drawing(false)
  wait(2s)
  tab.lose_gpu(missing_for: 1s)
  wait(500ms)
  tab.resize(380, 760)
  tab.set_gpu_drawing(true)
  wait(1750ms)
  expect has_round_moon(tab)

  // A new swarm would have burned no more than one that has only just been opened.
  burned = tab.texts(css(".ledger dd"))[2].replace(",", "").to_int() else 0
  expect burned > twin_so_far().0.moths.sum(moth => moth.mind.tank.burned) + 100_000

  drag(tab, vec2(-32, -15), vec2(10, -18))
  skip(tab, 1s)
  expect has_grate_at(tab, vec2(10, -18))
}

// The GPU is back two seconds after it's lost, or four if it's missing for three.
test "whenever the window turns, around the GPU's going and coming, the street has its shape" {
  set_time_limit(6m)
  is_paused = each(false, true)
  tab = open_street(wants_less_motion: is_paused, width: 380, height: 760)
  expect has_round_moon(tab)
  figures = tab.texts(css(".ledger dd"))
  for (turns_after, missing_for, back_after, width, height) in [
    (500ms, 1s, 2s, 760, 380),
    (0ms, 1s, 2s, 380, 570),
    (2500ms, 3s, 4s, 500, 400),
    (2s, 1s, 2s, 320, 640),
  ] {
    tab.lose_gpu(missing_for: missing_for)
    wait(turns_after)
    tab.resize(width, height)
    wait(back_after - turns_after + 375ms)
    expect has_round_moon(tab)
    expect tab.is_visible("Play") == is_paused
    expect (tab.texts(css(".ledger dd")) == figures) == is_paused
  }
}

test "on a narrow touch screen the toolbar fits, and a finger can drag the grate from its middle" {
  set_time_limit(4m)
  (width, height) = each((320, 568), (344, 882))
  tab = open_street(width: width, height: height, has_touch_screen: true)
  (bar, grate) = (tab.bounding_box(css(".toolbar")), first_grate(tab, width, height))
  expect is_inside(bar, tab.bounding_box(css("canvas"))) and not bar.overlaps(grate)

  (x, y) = (grate.x + grate.width / 2.0, grate.y + grate.height / 2.0)
  tab.finger_down(css("canvas"), x, y)
  tab.finger_move(css("canvas"), x + 100.0, y)
  tab.finger_up()

  // With fewer pixels than a phone has, the grate's slots are too thin for `has_grate_at`.
  tab.resize(width, height, pixel_ratio: 2.0)
  skip(tab, 1s)
  expect has_grate_at(tab, place_of(tab, x + 100.0, y))
}

const words_and_controls = "header, .tally, .moth, .toolbar, .unfold, .figures > .rhythms"

fn rect_of(tab: BrowserTab, selector: Str) -> Rect {
  box = tab.bounding_box(css(selector))
  Rect { x: box.x, y: box.y, width: box.width, height: box.height }
}

// Where the page's window would have the honeysuckle and the jasmine, if keys hung them in turn.
fn hung_places(tab: BrowserTab, keys: [Str], lean: Int?) -> (Vec2, Vec2) {
  window = rect_of(tab, "canvas")
  covered = overlay.parts.map(part => overlay.area_of(rect_of(tab, part), window))
  var twin = World.new(F32(window.width / window.height), 1, moths: 0)
  if lean is some(degrees) { twin.lean_breeze(F32(degrees).to_radians()) }
  for key in keys {
    if key == "h" { twin.toggle_rival(:honeysuckle, covered: covered) }
    if key == "j" { twin.toggle_rival(:jasmine, covered: covered) }
  }

  places = twin.rivals().sorted_by(rival => Int(rival.scent)).map(rival => rival.at)
  (places[0], places[1])
}

// All that's drawn of a basket, from the top of its chains to the tips of its tendrils.
fn basket_box(tab: BrowserTab, at: Vec2) -> BoundingBox {
  (left, top) = pixel_of(tab, at - vec2(5, 7.9))
  (right, bottom) = pixel_of(tab, at + vec2(5, 7.5))
  BoundingBox { x: left, y: top, width: right - left, height: bottom - top }
}

fn are_in_the_clear(tab: BrowserTab, honeysuckle: Vec2, jasmine: Vec2) -> Bool {
  (one, other) = (basket_box(tab, honeysuckle), basket_box(tab, jasmine))
  not one.overlaps(other)
    and tab.bounding_boxes(css(words_and_controls))
      .all(box => not box.overlaps(one) and not box.overlaps(other))
}

test "with the breeze to the left, the buttons hang baskets where a drag can carry them" {
  set_time_limit(6m)
  (width, height) = each((1280, 600), (1366, 650))
  tab = open_street()
  tab.set_gpu_drawing(false)

  // The clicks come before the new window's first frame.
  tab.resize(width, height)
  tab.type("Breeze", "-40")
  for button in ["Honeysuckle", "Jasmine", "Follow a moth"] { tab.click(button) }
  wait(125ms)
  (honeysuckle, jasmine) = hung_places(tab, ["h", "j"], -40)
  expect are_in_the_clear(tab, honeysuckle, jasmine)

  drag(tab, honeysuckle, vec2(-40, -70))
  drag(tab, jasmine, vec2(30, -40))
  skip(tab, 750ms)
  expect has_baskets_at(tab, vec2(-40, -70), vec2(30, -40))
  expect chosen_rhythms(tab) == ["Natural", "Natural", "Natural"]
}

test "on a phone, keys hang baskets where a finger can carry them" {
  set_time_limit(6m)
  (width, height, keys, lean) = each(
    (320, 568, ["h", "j", "f"], none),
    (380, 740, ["j", "f", "h"], some(-40)),
    (568, 320, ["f", "j", "h"], some(-40)),
    (667, 375, ["h", "j", "f"], none),
  )
  tab = open_street(width: width, height: height, has_touch_screen: true)
  tab.set_gpu_drawing(false)
  if lean is some(degrees) { tab.type("Breeze", "{degrees}") }
  for key in keys {
    tab.press(key)
    wait(125ms)
  }

  (honeysuckle, jasmine) = hung_places(tab, keys, lean)
  expect are_in_the_clear(tab, honeysuckle, jasmine)

  for (from, to) in [(honeysuckle, vec2(-25, -85)), (jasmine, vec2(25, -85))] {
    touch(tab, from, 1)
    slide(tab, to, 1)
    tab.finger_up()
  }

  skip(tab, 750ms)
  expect has_baskets_at(tab, vec2(-25, -85), vec2(25, -85))
}

test "in any window and either breeze, keys hang both baskets clear of all that comes to show" {
  set_time_limit(6m)
  tab = open_street(has_touch_screen: each(false, true))
  tab.set_gpu_drawing(false)
  for key in ["h", "j", "f", "p"] { tab.press(key) }
  wait(125ms)

  var hidden = List<Text>()
  for width in [320, 401, 568, 641, 844, 1001, 1440] {
    for height in [320, 375, 481, 568, 900] {
      if max(width, height) < 568 { continue }
      tab.resize(width, height)
      for (keys, lean) in [
        (["h", "j"], 40),
        (["j", "h"], 40),
        (["h", "j"], -2),
        (["j", "h"], -72),
      ] {
        (honeysuckle, jasmine) = hung_places(tab, keys, lean)
        if not are_in_the_clear(tab, honeysuckle, jasmine) {
          hidden.push("{width}x{height} at {lean}")
        }
      }
    }
  }

  expect hidden == []
}
