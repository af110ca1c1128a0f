// Everything that moves in the street. It's all on the CPU, and draw/picture.stet draws it.
import shading { Camera2d, Vec2 }
import ./air { Air }
import ./arrangement { Cover, Snapshot, allowed_place }
import ./dust { Dust }
import ./mind { Senses }
import ./moth { Moth }
import ./plume { Plume }
import ./rhythm { Rhythm }
import ./scent { Scent }
import ./source { Source }
import ./street { tick_seconds, ticks_per_second }
import ./wind { Wind }

pub const moth_count = 3000

const ticks_per_day = 24 * 60 * 60 * ticks_per_second

// A pointer that's this near a source picks it up.
const grab_distance: F32 = 7

// There's a plume for every scent, since one drifts on after its source has gone.
pub type World {
  pub readonly view: Camera2d,
  pub readonly wind: Wind,
  pub readonly sources: List<Source>,
  pub readonly plumes: List<Plume>,
  pub readonly moths: List<Moth>,
  pub readonly dust: Dust,
  pub readonly ticks: Int = 0,
  air: Air,
  snapshot: Snapshot,
}
  claim @plumes.size == Scent.all.size and every k, plume in @plumes { Int(plume.scent) == k }
  // The grate is always there, and no scent has two sources.
  claim @sources.size > 0 and @sources[0].scent == :violet
  claim every scent: Scent { @sources.count(source => source.scent == scent) <= 1 }

// `aspect` is the window's width over its height. The breeze starts out blowing from the grate
// toward the far corner, and the steam has already had time to get there.
pub fn World.new(aspect: F32, seed: u32, moths: Size = moth_count) -> World {
  view = street.view_for(aspect)
  grate = Source.new(:violet, arrangement.start_of_grate(view))
  var world = World {
    view,
    wind: Wind.new(view, aspect.atan() * 1.02, seed),
    sources: [grate],
    plumes: Scent.all.map(scent => Plume.new(scent)),
    moths: List.filled_by(moths, k => Moth.new(seed *% 65_536 +% u32.wrap(k), view)),
    dust: Dust(),
    air: Air.new(view),
    snapshot: Snapshot.new([grate], view),
  }

  for _ in 0..8 * ticks_per_second { world.blow() }
  world
}

// The sources are placed from a snapshot, so one window after another leaves no mark on them.
pub fn World.resize(edit self, aspect: F32) {
  claim identical(@moths, old @moths) and keeps_rhythms(old @sources, @sources, ticks: 0)

  // A window changes only where a source is, so none forgets where the viewer put it.
  claim every k, was in old @sources {
    identical(@sources[k], Source { ..was, at: @sources[k].at, goal: @sources[k].goal })
  }

  if not @snapshot.shows(@sources, @view) { @snapshot = Snapshot.new(@sources, @view) }
  @view = street.view_for(aspect)
  @wind.resize(@view, u32.wrap(@ticks))
  @air = Air.new(@view)
  placed = @snapshot.seen_in(@view)
  for k, edit source in @sources { (source.at, source.goal) = (placed[k].at, placed[k].goal) }
}

// Each source has the rhythm that it had, and is exactly this many ticks further through it.
pub spec fn keeps_rhythms(before: [Source], after: [Source], ticks: Int) -> Bool {
  after.size == before.size and every k, was in before {
    after[k].rhythm == was.rhythm and after[k].rhythm_ticks == was.rhythm_ticks + ticks
  }
}

pub fn World.source_near(self, at: Vec2) -> Source? {
  @sources
    .filter(near => (near.at - at).length() < grab_distance)
    .min_by(near => (near.at - at).length())
}

pub fn World.move_source(edit self, scent: Scent, to: Vec2) {
  claim identical(self, World { ..old self, sources: @sources })
  claim keeps_rhythms(old @sources, @sources, ticks: 0)

  for edit source in @sources {
    if source.scent == scent { source.move_to(allowed_place(scent, to, @view)) }
  }
}

fn World.grate(self) -> Source { @sources[0] }

pub fn World.nudge_grate(edit self, by: Vec2) {
  claim identical(self, World { ..old self, sources: @sources })

  @move_source(:violet, @grate().goal + by)
}

// Moves the basket that was hung last, if there is one.
pub fn World.nudge_basket(edit self, by: Vec2) {
  claim identical(self, World { ..old self, sources: @sources })

  if @rivals().last() is some(newest) { @move_source(newest.scent, newest.goal + by) }
}

pub fn World.choose_rhythm(edit self, scent: Scent, chosen: Rhythm) {
  // So it tells no moth anything, and leaves the wind and the steam in the air as they were.
  claim identical(self, World { ..old self, sources: @sources })
  claim @sources.size == old @sources.size and every k, was in old @sources {
    if was.scent == scent { @sources[k].rhythm == chosen } else { identical(@sources[k], was) }
  }

  for edit source in @sources {
    if source.scent == scent { source.choose(chosen) }
  }
}

pub fn World.next_grate_rhythm(edit self) {
  claim identical(self, World { ..old self, sources: @sources })

  @choose_rhythm(:violet, rhythm.next(@grate().rhythm))
}

// This is for the basket that was hung last, if there is one.
pub fn World.next_basket_rhythm(edit self) {
  claim identical(self, World { ..old self, sources: @sources })

  if @rivals().last() is some(newest) { @choose_rhythm(newest.scent, rhythm.next(newest.rhythm)) }
}

pub fn World.rivals(self) -> List<Source> { @sources.filter(source => source.is_basket()) }

pub fn World.has(self, scent: Scent) -> Bool { @sources.any(source => source.scent == scent) }

pub fn World.add_source(edit self, scent: Scent, near: Vec2) {
  claim identical(self, World { ..old self, sources: @sources })

  if not @has(scent) {
    @sources.push(Source.new(scent, allowed_place(scent, near, @view)))
  }
}

// Takes a rival's basket down, or hangs it clear of these covers. The grate stays.
pub fn World.toggle_rival(edit self, scent: Scent, covers: [Cover]) {
  claim identical(self, World { ..old self, sources: @sources })

  if scent == :violet { return }
  if @has(scent) {
    @sources.retain(source => source.scent != scent)
  } else {
    wanted = arrangement.usual_place(scent, @wind.lean, @view)
    @add_source(scent, arrangement.place_to_hang(scent, wanted, covers, @rivals(), @view))
  }
}

pub fn World.lean_breeze(edit self, lean: F32) { @wind.set_lean(lean) }

pub fn World.stir(edit self, at: Vec2, stroke: Vec2) {
  @wind.stir(at, stroke)
  @dust.kick_up(at, stroke)
}

// Cuts across the violet steam, where it's three seconds downwind of the grate.
pub fn World.gust(edit self) {
  middle = @grate().at + @wind.breeze * 3
  stroke = @wind.breeze.perpendicular() * (if @ticks % 2 == 0 { 0.6 } else { -0.6 })
  for k in -2..=2 { @stir(middle + stroke * F32(k), stroke) }
}

// Sends one moth back for another try. Returns false if it can't go.
pub fn World.hunt_again(edit self, number: Size) -> Bool {
  claim result == (old @moths)[number].mind.can_hunt_again()
  claim if result {
    moth.starts_afresh((old @moths)[number], @moths[number])
  } else {
    identical(self, old self)
  }

  claim identical(self, World { ..old self, moths: @moths }) and carries_on(old @moths, @moths)
  claim every k, was in old @moths { k == number or identical(@moths[k], was) }

  if not @moths[number].mind.can_hunt_again() { return false }
  start = @start_of_hunt()
  @moths[number].hunt_again(start)
  true
}

// It's six seconds downwind of the grate, or the nearest place that's five units inside the window.
fn World.start_of_hunt(self) -> Vec2 {
  downwind = @grate().at + @wind.breeze * 6
  downwind.max(@view.top_left + 5).min(@view.top_left + @view.size - 5)
}

// In seconds. It starts again each day, before an F32 grows too coarse to count ticks.
pub fn World.time(self) -> F32 { F32(@ticks % ticks_per_day) * tick_seconds }

pub fn World.tick(edit self) {
  // A moth never steers by a source that it hasn't smelled. Whatever it's doing, all that reaches
  // it is what it senses, and the wind where it is.
  claim every k, moth in old @moths {
    identical(some(@moths[k]), flown(moth, @senses_of(moth), @wind.at(moth.at), @view))
  }

  // It only smells a scent whose source it's touching, or whose steam it's in.
  claim every moth in old @moths {
    if @senses_of(moth).whiff is some(scent) {
      @air.is_in_steam(moth.at, scent, @plumes)
        or any near in @sources { near.scent == scent and air.touches(moth.at, near) }
    }
  }

  // And no source can tell on itself through the wind, or by moving the edges of the street.
  claim @ticks == old @ticks + 1 and identical(@view, old @view)
  claim identical(@wind, blown(old @wind, @time()))

  // The account of fuel carries on, for every moth.
  claim carries_on(old @moths, @moths)

  // What a moth expects of a scent only changes if it was following that scent, and had lost it.
  claim every k, moth in old @moths {
    every scent: Scent {
      @moths[k].mind.search.usual_gap(scent) == moth.mind.search.usual_gap(scent)
        or (moth.mind.search.trail == scent and moth.mind.search.whiff() is none)
    }
  }

  // No rhythm ever slips against the street's clock, whether it's the grate's or a basket's.
  claim keeps_rhythms(old @sources, @sources, ticks: 1)

  @blow()
  @air.gather(@plumes, @sources)
  bounds = street.bounds_around(@view)
  for edit moth in @moths {
    moth.tick(@air.senses_at(moth.at, moth.threshold), @wind.at(moth.at))
    moth.stay_in(bounds)
  }
}

// No moth has been lost, or had its account of fuel wiped.
pub spec fn carries_on(before: [Moth], after: [Moth]) -> Bool {
  after.size == before.size and every k, moth in before {
    (was, now) = (moth.mind.tank, after[k].mind.tank)
    now.drunk >= was.drunk and now.burned >= was.burned
  }
}

spec fn World.senses_of(self, moth: Moth) -> Senses { @air.senses_at(moth.at, moth.threshold) }

// Only a claim calls this, and it never really gives none. A proof knows nothing of a call that may
// not return. It will suppose that the one call in `blown` does, but not that these two do for
// every moth, so this can't be a spec fn. An optional result lets it count such a call as giving
// none.
fn flown(moth: Moth, senses: Senses, wind: Vec2, view: Camera2d) -> Moth? {
  var after = moth
  after.tick(senses, wind)
  after.stay_in(street.bounds_around(view))
  after
}

spec fn blown(wind: Wind, time: F32) -> Wind {
  var after = wind
  after.tick(time)
  after
}

// Moves the wind, the sources and their steam. The moths have no effect on any of them.
fn World.blow(edit self) {
  claim identical(@moths, old @moths) and identical(@view, old @view)
  claim @ticks == old @ticks + 1 and identical(@wind, blown(old @wind, @time()))
  claim keeps_rhythms(old @sources, @sources, ticks: 1)

  @ticks += 1
  @wind.tick(@time())
  @dust.drift(@wind)
  for edit plume in @plumes { plume.drift(@wind) }
  for edit source in @sources {
    source.tick()
    @plumes[Int(source.scent)].breathe(source, @wind, @time())
  }
}
