// How a moth looks for the source of a smell: it surges upwind at a whiff, and sweeps from side to
// side, ever wider, when the scent goes missing. All that it's told is what's on its antennae.
// Times are in ticks, and a moth sweeps at a steady speed, so a sweep's width is a time too.
import ./scent { Scent }

// A moth gives up when this many sweeps in a row have found nothing.
pub const most_sweeps = 7

// A silence that's longer than this is learned as if it were this long.
pub const longest_gap = 90

// Any whiff is worth this many ticks of surging, and any sweep takes at least as long.
const shortest_move = 3

pub type Gap = Int where 1 <= it <= longest_gap

pub type Side = left | right

// `sweeps` counts those since the last whiff, `silence` counts the ticks since it, and `countdown`
// is the ticks until the next sweep.
pub type Search {
  // The scent that the moth is following, if any.
  pub readonly trail: Scent? = none,
  // The gap that it expects of each scent, in the order of `Scent.all`.
  pub readonly usual_gaps: [Gap; 3],
  pub readonly side: Side,
  pub readonly sweeps: Int = 0,
  silence: Int = 0,
  countdown: Int = 0,
}
  claim 0 <= @sweeps <= most_sweeps and 0 <= @silence <= longest_gap
  claim if @trail is none { @sweeps == 0 and @silence == 0 }

pub fn Search.new(usual_gap: Gap, side: Side) -> Search {
  claim result.trail is none and every scent: Scent { result.usual_gap(scent) == usual_gap }

  Search { usual_gaps: [usual_gap; 3], side }
}

pub fn Search.usual_gap(self, scent: Scent) -> Gap { @usual_gaps[Int(scent)] }

pub fn Search.is_surging(self) -> Bool {
  claim result == (@trail is not none and @width() == 0)

  @trail is not none and @sweeps == 0
}

// What the moth smelled in the last tick.
pub fn Search.whiff(self) -> Scent? {
  if @silence == 0 { @trail } else { none }
}

// The width of the sweep that's under way, or 0 if there's none. A moth that's used to long gaps
// in the scent that it's following sweeps wide, and one that's used to short gaps sweeps tight.
pub fn Search.width(self) -> Int {
  claim result >= 0 and (result == 0) == (@sweeps == 0)

  scent = @trail else return 0
  if @sweeps == 0 { 0 } else { shortest_move + @sweeps * (2 + @usual_gap(scent) / 3) }
}

// What either moth expects of the scents that it isn't following makes no difference.
pub proof fn longer_gaps_mean_wider_sweeps(
  hasty: Search,
  patient: Search,
  one: Scent,
  other: Scent,
) {
  require hasty.sweeps == patient.sweeps and hasty.sweeps > 0
  require hasty.trail == one and patient.trail == other

  spec short = hasty.usual_gap(one)
  spec long = patient.usual_gap(other)
  claim if short <= long { hasty.width() <= patient.width() }
  claim if short + 3 <= long { hasty.width() < patient.width() }
}

// One tick passes, with this on the antennae.
pub fn Search.sense(edit self, whiff: Scent?) {
  // A moth only follows a scent that it smells now, or was following already.
  claim @trail is none or @trail == whiff or @trail == old @trail

  // The whiffs that the viewer is shown are the ones that it had.
  claim @whiff() == whiff

  // A whiff ends the sweep and starts a surge, so sweeps widen only while the scent is missing.
  claim if whiff is not none { @trail == whiff and @is_surging() and @width() == 0 }
  claim if @width() > old @width() { whiff is none }

  // The surge is timed by the scent that it's after now.
  claim if whiff is some(scent) { @countdown == shortest_move + @usual_gap(scent) / 8 }

  // Without one, each sweep is wider than the last and goes the other way, until the moth gives up.
  claim if whiff is none and @trail is not none {
    if old @countdown <= 1 {
      @width() > old @width() and @side != old @side and @countdown == @width()
    } else {
      @width() == old @width() and @side == old @side and @countdown == old @countdown - 1
    }
  }

  claim if @trail is none and old @trail is not none {
    old @sweeps == most_sweeps and old @countdown <= 1
  }

  // It learns from each gap that a whiff ends or that it gives up on, and from nothing else. The
  // gap counts toward the scent that it was following all through it, whichever scent ends it.
  claim @silence
    == (if whiff is none and @trail is not none { min(old @silence + 1, longest_gap) } else { 0 })
  claim every scent: Scent {
    if old @trail == scent and old @silence > 0 and @silence == 0 {
      @usual_gap(scent) == learn((old self).usual_gap(scent), old @silence)
    } else {
      @usual_gap(scent) == (old self).usual_gap(scent)
    }
  }

  if whiff is some(scent) { @surge(scent) } else if @trail is not none { @miss() }
}

// Lets go of the trail, but keeps what has been learned.
pub fn Search.give_up(edit self) {
  claim @trail is none and @usual_gaps == old @usual_gaps

  self = Search { usual_gaps: @usual_gaps, side: @side }
}

// The surge outlasts the whiff, and by more where whiffs are rare.
fn Search.surge(edit self, scent: Scent) {
  @end_gap()
  (@trail, @sweeps) = (scent, 0)
  @countdown = shortest_move + @usual_gap(scent) / 8
}

fn Search.miss(edit self) {
  require @trail is not none

  if @countdown > 1 {
    @countdown -= 1
  } else if @sweeps < most_sweeps {
    @sweeps += 1
    @side = if @side == :left { :right } else { :left }
    @countdown = @width()
  } else {
    // Without this lesson, a moth that's used to short gaps would never last through a long one.
    @end_gap()
    @give_up()
    return
  }

  @silence = min(@silence + 1, longest_gap)
}

fn Search.end_gap(edit self) {
  if @silence > 0 and @trail is some(followed) {
    @usual_gaps[Int(followed)] = learn(@usual_gap(followed), @silence)
  }

  @silence = 0
}

// Moves a quarter of the way toward the gap that has just ended.
fn learn(usual: Gap, seen: Gap) -> Gap {
  claim min(usual, seen) <= result <= max(usual, seen)
  claim (result - usual).abs() == (seen - usual).abs().ceil_div(4)

  if seen >= usual { usual + (seen - usual + 3) / 4 } else { usual - (usual - seen + 3) / 4 }
}
