// The page as a newcomer meets it. The rest of its tests are in browser_tests/.
import shading { vec2 }
import test_tabs { BrowserTab, css, open_tab, wait }
import ./browser_tests/looking { chosen_rhythms, doing, has_grate_at, ledger_of }
import ./browser_tests/steps { drag, open_wide_street, skip }

with test_tabs

test "a browser without WebGPU is told so" {
  tab = open_tab("/")
  expect tab.is_visible("This page needs WebGPU.")
}

fn violet_median(tab: BrowserTab) -> F64 {
  tab.texts(css(".source.scent-violet b"))[0].replace(" s", "").to_float() else panic("it's a dash")
}

test "the first few minutes go as README.md tells them" {
  set_time_limit(8m)
  tab = open_wide_street()
  tab.press("f")
  expect doing(tab) == "Surging upwind"

  wait(2s)
  gaps = tab.texts(css(".memories dd"))
  tab.press("a")
  expect doing(tab) == "Roaming, with no scent" and tab.texts(css(".memories dd")) == gaps
  tab.press("f")
  expect tab.count(css(".moth")) == 0

  expect violet_median(tab) < 0.8
  for _ in 0..3 { tab.press("r") }
  expect chosen_rhythms(tab) == ["Slow"]
  wait(60s)
  expect violet_median(tab) >= 0.8

  for key in ["j", "shift+r"] { tab.press(key) }
  wait(10s)
  expect chosen_rhythms(tab) == ["Slow", "Steady"]
  expect tab.texts(css(".following dt")) == ["After violet", "After jasmine"]
  expect tab.texts(css(".following dd"))[1] != "0 moths"

  drag(tab, vec2(-52.8, -15), vec2(-20, -15))
  tab.press("g")

  // A Slow grate is dark between breaths, so this waits for the middle of the next one.
  skip(tab, 2125ms)
  expect has_grate_at(tab, vec2(-20, -15)) and tab.value("Breeze") != "60"

  tab.press("p")
  [drunk, carried, burned] = ledger_of(tab) else panic("the ledger has three lines")
  expect tab.is_visible("Play") and drunk == carried + burned
}
