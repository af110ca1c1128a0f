// What there is to smell and taste at each place. This is all that stands between the sources and
// the moths.
import shading { Camera2d, Vec2 }
import ./lattice { Lattice }
import ./mind { Senses }
import ./plume { Plume }
import ./scent { Scent }
import ./source { Source }
import ./street

// The scent is about this many puffs thick right at a source, even between its breaths.
const mouth_scent: F32 = 30

// `traces` has a list for each scent, of how many puffs' worth there is at each point.
pub type Air { lattice: Lattice, traces: List<List<F32>>, sources: List<Source> = [] }

pub fn Air.new(view: Camera2d) -> Air {
  lattice = Lattice.new(view, 1)
  Air { lattice, traces: Scent.all.map(_ => lattice.zeros()) }
}

// Replaces all that was in the air.
pub fn Air.gather(edit self, plumes: [Plume], sources: [Source]) {
  for edit trace in @traces { trace.fill(0) }
  for plume in plumes {
    edit trace = @traces[Int(plume.scent)]
    for puff in plume.puffs {
      if @lattice.nearest(puff.at) is some(index) { trace[index] += puff.strength() }
    }
  }

  @sources = sources
  for mouth in sources {
    edit trace = @traces[Int(mouth.scent)]
    @lattice.for_each_near(mouth.at, source.reach + 1, (index, _) => {
      trace[index] += mouth_scent
    })
  }
}

// A moth smells the strongest scent where it is, if that's over its own `threshold`.
pub fn Air.senses_at(self, at: Vec2, threshold: F32) -> Senses {
  var whiff: Scent? = none, strongest = threshold
  if @lattice.nearest(at) is some(index) {
    for scent in Scent.all {
      amount = @traces[Int(scent)][index]
      if amount > strongest { (whiff, strongest) = (scent, amount) }
    }
  }

  touched =
    @sources.first_where(mouth => mouth.scent == whiff and (mouth.at - at).length() < source.reach)
  Senses { whiff, nectar: touched?.scent, is_on_ground: at.y > street.doorstep_y }
}
