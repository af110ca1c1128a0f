// The figures that the page shows about the whole swarm.
import ./chart { Chart }
import ./moth { Moth }
import ./rhythm { Rhythm }
import ./scent { Scent }
import ./source { Source }
import ./world { World }

pub data Ledger { drunk: Int, carried: Int, burned: Int }

// `moths` counts those that are following this scent, or drinking at its source, and `chart` has
// the gaps that they expect of it.
pub data Following { key scent: Scent, rhythm: Rhythm, moths: Int, chart: Chart }

// There's a `following` for each scent that has a source. `lean` is the breeze's, in degrees.
pub data Census { ledger: Ledger, following: List<Following>, lean: Int }

pub fn take_of(world: World) -> Census {
  // The ledger leaves no moth out.
  claim result.ledger.drunk == world.moths.sum(moth => moth.mind.tank.drunk)
  claim result.ledger.carried == world.moths.sum(moth => moth.mind.tank.carried)
  claim result.ledger.drunk == result.ledger.carried + result.ledger.burned
  claim every entry in result.following {
    entry.moths == world.moths.count(moth => moth.mind.search.trail == entry.scent)
      and entry.chart.bars.sum() == entry.moths
  }

  Census {
    ledger: ledger_of(world.moths),
    following: world.sources
      .sorted_by(source => Int(source.scent))
      .map(source => following_of(world.moths, source)),
    lean: world.wind.lean.to_degrees().round().to_int_clamped(),
  }
}

pub fn Census.has(self, scent: Scent) -> Bool { @following.any(entry => entry.scent == scent) }

fn following_of(moths: [Moth], source: Source) -> Following {
  // A bar counts the followers of this scent, by what they expect of this scent.
  claim result.scent == source.scent and result.rhythm == source.rhythm
  claim every k, bar in result.chart.bars {
    bar == moths.count(
      moth => moth.mind.search.trail == source.scent
        and k * 6 < moth.mind.search.usual_gap(source.scent) <= k * 6 + 6
    )
  }

  scent = source.scent
  gaps = moths
    .filter(moth => moth.mind.search.trail == scent)
    .map(moth => moth.mind.search.usual_gap(scent))
  Following { scent, rhythm: source.rhythm, moths: gaps.size, chart: chart.of(gaps) }
}

// Each figure is added up by itself, and they still balance.
fn ledger_of(moths: [Moth]) -> Ledger {
  claim result.drunk == result.carried + result.burned
  claim result.drunk == moths.sum(moth => moth.mind.tank.drunk)
  claim result.carried == moths.sum(moth => moth.mind.tank.carried)

  var ledger = Ledger { drunk: 0, carried: 0, burned: 0 }
  for moth in moths {
    ledger.drunk += moth.mind.tank.drunk
    ledger.carried += moth.mind.tank.carried
    ledger.burned += moth.mind.tank.burned
  }

  ledger
}
