// The Rhythms panel: each source's chart and choices.
import test_tabs { css, wait }
import ./looking { chosen_rhythms, is_inside, twin_so_far }
import ./steps { choice, open_street, open_wide_street }

with test_tabs

test "a scent's chart and median are those of its followers, and a dash until it has some" {
  set_time_limit(4m)
  tab = open_street()
  tab.set_gpu_drawing(false)
  tab.click("Pause")
  tab.resize(1040, 650)
  wait(1s)
  followers = twin_so_far().0.moths.filter(moth => moth.mind.search.trail == :violet)
  gaps = followers.map(moth => moth.mind.search.usual_gaps[0]).sorted()
  median = F64(gaps[(gaps.size - 1) / 2]) / 30.0
  expect tab.texts(css(".source p")) == ["median {median.to_fixed(2)} s"]

  counts = List.filled_by(15, k => gaps.count(gap => k * 6 < gap <= k * 6 + 6))
  (bars, tallest) = (tab.bounding_boxes(css(".source rect")), counts.max() else 0)
  expect bars.size == 15
  for k, count in counts {
    expect bars[k].height.is_near(28.0 * F64(count) / F64(tallest), 1.0)
    expect (bars[k].height > 0.0) == (count > 0) and (k == 0 or bars[k].x > bars[k - 1].x)
  }

  // At this rate a frame has no tick in it, so no moth has had time to smell the new basket.
  tab.set_frame_rate(240)
  wait(130ms)
  tab.click("Honeysuckle")
  wait(9ms)
  expect tab.texts(css(".source h3")) == ["Violet", "Honeysuckle"]
  expect tab.texts(css(".source b"))[1] == "–"
}

test "a click chooses one source's rhythm, and it lasts through a move and a new window" {
  set_time_limit(4m)
  tab = open_wide_street()
  for key in ["j", "h"] { tab.press(key) }
  wait(125ms)
  expect chosen_rhythms(tab) == ["Natural", "Natural", "Natural"]
  for (scent, rhythm) in [("violet", "Slow"), ("honeysuckle", "Steady"), ("jasmine", "Pulsing")] {
    tab.click(choice(scent, rhythm))
  }

  for key in ["right", "shift+up"] { tab.press(key) }
  tab.resize(700, 900)
  wait(500ms)
  expect chosen_rhythms(tab) == ["Slow", "Steady", "Pulsing"]
}

test "on a phone the charts unfold whole, and a finger can choose every source's rhythm" {
  set_time_limit(4m)
  tab = open_street()
  tab.set_gpu_drawing(false)
  for key in ["h", "j", "f"] { tab.press(key) }
  for (width, height, rhythm) in [(320, 568, "Slow"), (380, 740, "Steady"), (667, 375, "Pulsing")] {
    tab.resize(width, height)
    wait(125ms)
    expect not tab.is_visible(css(".source"))
    tab.tap("Rhythms")
    wait(250ms)

    panel = tab.bounding_box(css(".unfolded"))
    expect is_inside(panel, tab.bounding_box(css("canvas")))
    charts = tab.bounding_boxes(css(".unfolded figure"))
    buttons = tab.bounding_boxes(css(".unfolded .choices button"))
    expect charts.size == 3 and charts.all(box => is_inside(box, panel) and box.width >= 120.0)
    expect buttons.size == 12 and buttons.all(box => is_inside(box, panel) and box.height >= 32.0)

    for scent in ["violet", "honeysuckle", "jasmine"] {
      tab.tap(css(".unfolded .scent-{scent} button", text: rhythm))
    }

    wait(125ms)
    expect chosen_rhythms(tab) == [rhythm, rhythm, rhythm]
    tab.tap("Fold away")
  }
}

test "a tap that closes the panel reaches the street, unless it's on Fold away" {
  set_time_limit(4m)
  is_on_button = each(false, true)
  tab = open_street(width: 380, height: 740, has_touch_screen: true)
  tab.set_gpu_drawing(false)
  tab.tap("Rhythms")
  wait(250ms)
  expect tab.is_visible("Fold away")
  if is_on_button {
    tab.tap("Fold away")
  } else {
    tab.finger_down(css("canvas"), 100.0, 450.0)
    tab.finger_up()
  }

  wait(250ms)
  expect not tab.is_visible("Fold away")
  scents = tab.texts(css(".following dt"))
  expect scents
    == if is_on_button { ["After violet"] } else { ["After violet", "After honeysuckle"] }
}
