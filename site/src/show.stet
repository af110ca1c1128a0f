// A world that's being played: it takes the viewer's orders, and ticks as time passes.
import browser
import shading { Vec2 }
import ./arrangement { Cover }
import ./draw/picture { CanvasSize, Picture }
import ./hand { Hand }
import ./moth
import ./rhythm { Rhythm }
import ./scent { Scent }
import ./spotlight { Spotlight }
import ./street { tick_seconds, ticks_per_second }
import ./world { World }

// A hidden tab gets no frames, and a slow one gets few, so a frame only catches up by this much.
const most_ticks_per_frame = 4

// The shutter opens this long before the first frame, so that it already has tracks.
pub const head_start_ticks = 5 * ticks_per_second

// The pointer's places are given as a `uv` in the window.
pub type Order =
  | press(Vec2)
  | drag(Vec2)
  | release
  | tap(Vec2)
  | nudge_grate(by: Vec2)
  | nudge_basket(by: Vec2)
  | choose_rhythm(Scent, Rhythm)
  | next_grate_rhythm
  | next_basket_rhythm
  | gust
  | toggle_rival(Scent, covers: List<Cover>)
  | lean(degrees: Int)
  | toggle_spotlight
  | hunt_again
  | new_exposure

// Only the picture is on the GPU, so the world outlives a GPU that's lost.
pub type Show {
  pub readonly world: World,
  pub readonly spotlight: Spotlight? = none,
  picture: Picture,
  hand: Hand,
  ticks_due: F64 = 0.0,
}

pub fn Show.new(canvas: HTMLCanvasElement) -> Show {
  size = CanvasSize.of(canvas)
  world = World.new(size.aspect(), 1)
  var show = Show { picture: Picture.new(size, world), world, hand: Hand() }
  for _ in 0..head_start_ticks { show.tick() }
  show
}

pub fn Show.obey(edit self, order: Order) {
  // No order but Hunt again changes a moth. That one changes only the followed moth, and only if it
  // isn't falling or sipping dew.
  claim every k, was in old @world.moths {
    if order is :hunt_again and (old @spotlight)?.number == k and was.mind.can_hunt_again() {
      moth.starts_afresh(was, @world.moths[k])
    } else {
      identical(@world.moths[k], was)
    }
  }

  // No order at all loses a moth, feeds one, or changes what one expects of any scent.
  claim world.carries_on(old @world.moths, @world.moths)
  claim every k, was in old @world.moths {
    now = @world.moths[k].mind
    now.search.usual_gaps == was.mind.search.usual_gaps
      and now.tank.carried <= was.mind.tank.carried
  }

  match order {
    :press(uv) => @hand.press(@world, uv)
    :drag(uv) => @hand.drag(edit @world, uv)
    :release => @hand.release(edit @world)
    :tap(uv) => hand.tap(edit @world, uv)
    :nudge_grate(by) => @world.nudge_grate(by)
    :nudge_basket(by) => @world.nudge_basket(by)
    :choose_rhythm(scent, chosen) => @world.choose_rhythm(scent, chosen)
    :next_grate_rhythm => @world.next_grate_rhythm()
    :next_basket_rhythm => @world.next_basket_rhythm()
    :gust => @world.gust()
    :toggle_rival(scent, covers) => @world.toggle_rival(scent, covers)
    :lean(degrees) => @world.lean_breeze(F32(degrees).to_radians())
    :toggle_spotlight => @spotlight = if @spotlight is none { Spotlight.new(@world) } else { none }
    :hunt_again => if edit @spotlight is some(spotlight) { spotlight.hunt_again(edit @world) }
    :new_exposure => @picture.clear_exposure()
  }
}

// Starts a new picture, for a new GPU. The window may have changed shape while there was none.
pub fn Show.repaint(edit self, canvas: HTMLCanvasElement) {
  claim stands_still(old self, self)
  claim if @world.view == old @world.view { identical(@world, old @world) }

  size = CanvasSize.of(canvas)
  if street.view_for(size.aspect()) != @world.view { @world.resize(size.aspect()) }
  @picture = Picture.new(size, @world)
}

// Takes on the canvas's shape. Call it before the frame's orders, which go by the window as it is.
pub fn Show.fit(edit self, canvas: HTMLCanvasElement) {
  claim stands_still(old self, self)

  size = CanvasSize.of(canvas)
  if @picture.fits(size) { return }
  @world.resize(size.aspect())
  @picture.resize(size, @world.view)
}

// No moth has changed, and neither the street's clock nor any rhythm has moved.
spec fn stands_still(before: Show, after: Show) -> Bool {
  identical(after.world.moths, before.world.moths)
    and after.world.ticks == before.world.ticks
    and identical(after.ticks_due, before.ticks_due)
    and world.keeps_rhythms(before.world.sources, after.world.sources, ticks: 0)
}

// Moves on by this many seconds, and draws a frame.
pub fn Show.play(edit self, canvas: HTMLCanvasElement, seconds: F64) {
  // Only a tick changes a moth, and the account of its fuel carries on.
  claim @world.ticks >= old @world.ticks
  claim if @world.ticks == old @world.ticks { identical(@world.moths, old @world.moths) }
  claim world.carries_on(old @world.moths, @world.moths)

  // Only the time that has passed decides how many ticks there are, early or late in a run.
  claim identical((@world.ticks - old @world.ticks, @ticks_due), ticks_in(seconds, old @ticks_due))

  // Every source's rhythm moves on by just that many.
  claim world.keeps_rhythms(
    old @world.sources,
    @world.sources,
    ticks: @world.ticks - old @world.ticks,
  )

  (whole_ticks, left_over) = ticks_in(seconds, @ticks_due)
  for done in 0..whole_ticks {
    invariant @world.ticks == old @world.ticks + done

    @tick()
  }

  @ticks_due = left_over
  @picture.draw(canvas, @world, @spotlight, lag: F32(1.0 - @ticks_due) * tick_seconds)
}

// The whole ticks that a frame has time for, and the part of a tick that's left for the next.
fn ticks_in(seconds: F64, left_over: F64) -> (Int, F64) {
  due = left_over + min(seconds * F64(ticks_per_second), F64(most_ticks_per_frame))
  whole = due.to_int_clamped(0, most_ticks_per_frame)
  (whole, due - F64(whole))
}

test "a minute has 1,800 ticks at any frame rate, but a long gap isn't caught up" {
  frames_per_second = each(8, 24, 30, 60, 144)
  var ticks = 0, left_over = 0.5
  for _ in 0..60 * frames_per_second {
    (whole, rest) = ticks_in(1.0 / F64(frames_per_second), left_over)
    ticks += whole
    left_over = rest
  }

  expect ticks == 1800
  expect ticks_in(0.0, 0.5) == (0, 0.5) and ticks_in(600.0, 0.5) == (4, 0.5)
}

fn Show.tick(edit self) {
  @hand.stir(edit @world)
  @world.tick()
  if edit @spotlight is some(spotlight) { spotlight.tick(@world) }
  @picture.record(@world)
}
