// Follows one moth through its hunt, and then picks another.
import shading { Vec2 }
import ./moth { Moth }
import ./scent { Scent }
import ./street { ticks_per_second }
import ./world { World }

pub const longest_track = 24 * ticks_per_second

// The spotlight moves on once its moth has had no trail for this many ticks.
const patience = 3 * ticks_per_second

// Where the moth was at one tick, and what it smelled there.
pub data Mark { at: Vec2, whiff: Scent? }

// `number` is the moth's place in the swarm. The spotlight `is_held` on a moth that has been sent
// to hunt again, however long it roams, until it's full or runs dry.
pub type Spotlight {
  pub readonly number: Size,
  pub readonly track: List<Mark> = [],
  idle_ticks: Int = 0,
  is_held: Bool = false,
}
  claim if @is_held { @idle_ticks == 0 }

// Picks the most promising moth.
pub fn Spotlight.new(world: World) -> Spotlight {
  require world.moths.size > 0
  claim is_good_pick(world.moths[result.number], world.moths, world)

  var number: Size = 0
  for k, moth in world.moths {
    invariant is_good_pick(world.moths[number], world.moths[..k], world)

    if promise_of(moth, world) > promise_of(world.moths[number], world) { number = k }
  }

  var spotlight = Spotlight { number }
  spotlight.follow(world.moths[number])
  spotlight
}

// It's in the window if any moth is, and it's surging if any there is.
spec fn is_good_pick(picked: Moth, among: [Moth], world: World) -> Bool {
  every moth in among {
    if is_in_window(moth, world) {
      is_in_window(picked, world) and (is_surging(picked) or not is_surging(moth))
    }
  }
}

// Of the moths in the window that are surging, the one that's furthest downwind has the longest
// hunt ahead of it. But one that's near an edge is soon out of sight.
fn promise_of(moth: Moth, world: World) -> (Bool, Bool, F32, F32) {
  margin = 0.5 - max(off_center(moth, world), 0.4)
  (is_in_window(moth, world), is_surging(moth), margin, moth.at.dot(world.wind.breeze))
}

fn is_in_window(moth: Moth, world: World) -> Bool { off_center(moth, world) < 0.5 }

// It's 0 in the middle of the window, and a half at any edge.
fn off_center(moth: Moth, world: World) -> F32 {
  (street.uv_of(world.view, moth.at) - 0.5).max_abs_component()
}

fn is_surging(moth: Moth) -> Bool {
  moth.mind.activity == :searching and moth.mind.search.is_surging()
}

pub fn Spotlight.tick(edit self, world: World) {
  claim @number == old @number or is_good_pick(world.moths[@number], world.moths, world)

  // A hold ends only when the moth is full or runs dry, and the wait to move on starts from there.
  spec is_done = world.moths[old @number].mind.activity is :sated | :spent
  claim if old @is_held {
    @number == old @number
      and @is_held == not is_done
      and @idle_ticks == (if is_done { 1 } else { 0 })
  }

  @follow(world.moths[@number])
  if @idle_ticks > patience { self = Spotlight.new(world) }
}

// Sends its moth back for another try, if it can go, and starts a new track there.
pub fn Spotlight.hunt_again(edit self, edit world: World) {
  claim if (old world).moths[old @number].mind.can_hunt_again() {
    @number == old @number and @is_held and @track.size == 1 and @track[0].whiff is none
  } else {
    identical(self, old self) and identical(world, old world)
  }

  if not world.hunt_again(@number) { return }
  self = Spotlight { number: @number, is_held: true }
  @follow(world.moths[@number])
}

fn Spotlight.follow(edit self, moth: Moth) {
  // A moth that has come back by the opposite edge didn't fly across the window to get there.
  if @track.last() is some(last) and (last.at - moth.at).length() > 10 { @track.clear() }

  @track.push(Mark { at: moth.at, whiff: moth.mind.search.whiff() })
  @track.remove_range(0, max(@track.size - longest_track, 0))
  if moth.mind.activity is :sated | :spent { @is_held = false }
  @idle_ticks = if moth.mind.search.trail is none and not @is_held { @idle_ticks + 1 } else { 0 }
}
