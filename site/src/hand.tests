import shading { vec2 }
import ./source

// The window is 200 wide and 100 high, and the grate starts at (-66, -15).
fn empty_street() -> World { World.new(2, 1, moths: 0) }

fn drag_across(edit world: World, from: Vec2, to: Vec2) {
  var hand = Hand()
  hand.press(world, from)
  for step in 1..=10 {
    hand.drag(edit world, from.mix(to, F32(step) / 10))
    hand.stir(edit world)
  }

  hand.release(edit world)
  hand.drag(edit world, vec2(0, 0))
}

test "a drag that begins on the grate carries it, and leaves the wind alone" {
  var world = empty_street()
  drag_across(edit world, vec2(0.18, 0.85), vec2(0.68, 0.9))
  expect (world.sources[0].goal - vec2(34, -10)).length() < 0.01
  expect world.wind == empty_street().wind
}

test "any other drag stirs the wind and the dust, even if it crosses the grate" {
  var world = empty_street()
  drag_across(edit world, vec2(0.6, 0.85), vec2(0.1, 0.85))
  expect world.sources == empty_street().sources
  expect world.wind.lean < empty_street().wind.lean - 0.5
  expect not world.dust.specks.is_empty()
}

test "a tap on the road calls the grate" {
  var world = empty_street()
  tap(edit world, vec2(0.75, 0.875))
  expect world.sources[0].goal == vec2(50, -12.5)
}

test "taps in the air hang each rival in turn, and then call the nearest" {
  var world = empty_street()
  for uv in [vec2(0.25, 0.5), vec2(0.75, 0.25), vec2(0.875, 0.5)] { tap(edit world, uv) }
  expect world.rivals().map(rival => (rival.scent, rival.goal))
    == [(Scent.honeysuckle, vec2(-50, -50)), (Scent.jasmine, vec2(75, -50))]
}

test "a double tap near the top of the window hangs one basket" {
  var world = empty_street()
  for _ in 0..2 { tap(edit world, vec2(0.5, 0.02)) }
  expect world.rivals().size == 1
}

test "no tap hangs a basket on top of another source" (taps: List<(u8, u8)>) {
  var world = empty_street()
  for (x, y) in taps {
    for _ in 0..2 {
      before = copy world.sources
      tap(edit world, vec2(F32(x), F32(y)) / 255)
      for hung in world.sources[before.size..] {
        expect before.all(other => (other.at - hung.at).length() > source.reach)
      }
    }
  }
}
