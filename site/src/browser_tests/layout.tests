// The words and controls fit the window. test/layout.py tries many more windows, and larger text.
import test_tabs { BoundingBox, css, wait }
import ./looking { first_grate, has_grate_at, is_inside, place_of }
import ./steps { open_street, skip }

with test_tabs

test "on a narrow touch screen the toolbar fits, and a finger can drag the grate from its middle" {
  set_time_limit(4m)
  (width, height) = each((320, 568), (344, 882))
  tab = open_street(width: width, height: height, has_touch_screen: true)
  (bar, grate) = (tab.bounding_box(css(".toolbar")), first_grate(tab, width, height))
  expect is_inside(bar, tab.bounding_box(css("canvas"))) and not bar.overlaps(grate)

  (x, y) = (grate.x + grate.width / 2.0, grate.y + grate.height / 2.0)
  tab.finger_down(css("canvas"), x, y)
  tab.finger_move(css("canvas"), x + 100.0, y)
  tab.finger_up()

  // With fewer pixels than a phone has, the grate's slots are too thin for `has_grate_at`.
  tab.resize(width, height, pixel_ratio: 2.0)
  skip(tab, 1s)
  expect has_grate_at(tab, place_of(tab, x + 100.0, y))
}

// A test can only read the canvas's colors, so how dark the backing is has to be seen in a picture.
test "on a phone the swarm's figures lie well inside their backing" {
  set_time_limit(4m)
  tab = open_street()
  tab.set_gpu_drawing(false)
  for key in ["h", "j"] { tab.press(key) }
  for (width, height) in [(320, 568), (380, 740), (667, 375)] {
    tab.resize(width, height)
    wait(1s)
    backing = tab.bounding_box(css(".tally"))
    middle = BoundingBox {
      x: backing.x + 6.0,
      y: backing.y + 6.0,
      width: backing.width - 12.0,
      height: backing.height - 12.0,
    }

    figures = tab.bounding_boxes(css(".tally dt, .tally dd"))
    expect figures.size == 12 and figures.all(box => is_inside(box, middle))
  }
}
