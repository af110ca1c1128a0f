// What there is to smell and taste at each place. This is all that stands between the sources and
// the moths.
import shading { Camera2d, Vec2 }
import ./lattice { Lattice }
import ./mind { Senses }
import ./plume { Plume }
import ./scent { Scent }
import ./source { Source }
import ./street

// `traces` has a list for each scent, of how many puffs' worth there is at each point.
pub type Air { lattice: Lattice, traces: List<List<F32>>, sources: List<Source> = [] }
  claim @traces.size == Scent.all.size
  claim every trace in @traces { trace.size == @lattice.size() }

pub fn Air.new(view: Camera2d) -> Air {
  lattice = Lattice.new(view, 1)
  Air { lattice, traces: Scent.all.map(_ => lattice.zeros()) }
}

// Replaces all that was in the air.
pub fn Air.gather(edit self, plumes: [Plume], sources: [Source]) {
  claim identical(@sources[..], sources) and identical(@lattice, old @lattice)

  // There's no trace of a scent at a place unless a puff of that scent is there.
  claim every at: Vec2 {
    every scent: Scent {
      @amount_at(at, scent) == 0 or @is_in_steam(at, scent, plumes)
    }
  }

  for edit trace in @traces { trace.fill(0) }
  for plume in plumes {
    edit trace = @traces[Int(plume.scent)]
    for puff in plume.puffs {
      if @lattice.nearest(puff.at) is some(index) { trace[index] += puff.strength() }
    }
  }

  @sources = sources
}

// Whether a puff with steam of this scent is in the same square of the air, which is a unit wide.
pub spec fn Air.is_in_steam(self, at: Vec2, scent: Scent, plumes: [Plume]) -> Bool {
  index = @lattice.nearest(at) else return false
  any plume in plumes {
    plume.scent == scent
      and any puff in plume.puffs { not puff.is_clear and @lattice.nearest(puff.at) == index }
  }
}

// A moth that touches a source both smells and tastes it. Anywhere else, it smells the strongest
// scent that's over its own `threshold`.
pub fn Air.senses_at(self, at: Vec2, threshold: F32) -> Senses {
  claim result.is_on_ground == (at.y > street.doorstep_y)
  claim (result.nectar is none) == every near in @sources { not touches(at, near) }
  claim if result.nectar is some(scent) {
    result.whiff == scent and any near in @sources { near.scent == scent and touches(at, near) }
  }

  claim if result.nectar is none and threshold > 0 {
    if result.whiff is some(scent) {
      @amount_at(at, scent) > threshold
        and every other: Scent { not (@amount_at(at, other) > @amount_at(at, scent)) }
    } else {
      every scent: Scent { not (@amount_at(at, scent) > threshold) }
    }
  }

  nectar = @sources.first_where(near => (near.at - at).length() < source.reach)?.scent
  Senses {
    whiff: if nectar is none { @strongest_at(at, threshold) } else { nectar },
    nectar,
    is_on_ground: at.y > street.doorstep_y,
  }
}

// Whatever is in two airs, a moth that smells nothing in either can't tell them apart. One that
// does smell something is told only which scent it is, and whether it can drink.
pub proof fn only_smell_and_taste_differ(one: Air, other: Air, at: Vec2, threshold: F32) {
  spec here = one.senses_at(at, threshold)
  spec there = other.senses_at(at, threshold)
  claim if here.whiff is none and there.whiff is none { identical(here, there) }
  claim if here.whiff == there.whiff and here.nectar == there.nectar { identical(here, there) }
}

pub spec fn touches(at: Vec2, near: Source) -> Bool { (near.at - at).length() < source.reach }

spec fn Air.amount_at(self, at: Vec2, scent: Scent) -> F32 {
  if @lattice.nearest(at) is some(index) { @traces[Int(scent)][index] } else { 0 }
}

fn Air.strongest_at(self, at: Vec2, threshold: F32) -> Scent? {
  index = try @lattice.nearest(at)
  var strongest: Scent? = none, most = threshold
  for scent in Scent.all {
    amount = @traces[Int(scent)][index]
    if amount > most { (strongest, most) = (scent, amount) }
  }

  strongest
}
