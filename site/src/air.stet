// What there is to smell and taste at each place. This is all that stands between the sources and
// the moths.
import shading { Camera2d, Vec2 }
import ./lattice { Lattice }
import ./mind { Senses }
import ./plume { Plume }
import ./scent { Scent }
import ./source { Source }
import ./street

// `traces` has a list for each scent, of how many puffs' worth there is at each point.
pub type Air { lattice: Lattice, traces: List<List<F32>>, sources: List<Source> = [] }

pub fn Air.new(view: Camera2d) -> Air {
  lattice = Lattice.new(view, 1)
  Air { lattice, traces: Scent.all.map(_ => lattice.zeros()) }
}

// Replaces all that was in the air.
pub fn Air.gather(edit self, plumes: [Plume], sources: [Source]) {
  for edit trace in @traces { trace.fill(0) }
  for plume in plumes {
    edit trace = @traces[Int(plume.scent)]
    for puff in plume.puffs {
      if @lattice.nearest(puff.at) is some(index) { trace[index] += puff.strength() }
    }
  }

  @sources = sources
}

// A moth that touches a source both smells and tastes it. Anywhere else, it smells the strongest
// scent that's over its own `threshold`.
pub fn Air.senses_at(self, at: Vec2, threshold: F32) -> Senses {
  nectar = @sources.first_where(near => (near.at - at).length() < source.reach)?.scent
  Senses {
    whiff: if nectar is none { @strongest_at(at, threshold) } else { nectar },
    nectar,
    is_on_ground: at.y > street.doorstep_y,
  }
}

fn Air.strongest_at(self, at: Vec2, threshold: F32) -> Scent? {
  index = try @lattice.nearest(at)
  var strongest: Scent? = none, most = threshold
  for scent in Scent.all {
    amount = @traces[Int(scent)][index]
    if amount > most { (strongest, most) = (scent, amount) }
  }

  strongest
}
