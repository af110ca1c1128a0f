// The figures that the page shows about the whole swarm.
import ./moth { Moth }
import ./scent { Scent }
import ./world { World }

pub data Ledger { drunk: Int, carried: Int, burned: Int }

// `moths` counts those that are following this scent, or drinking at its source.
pub data Following { key scent: Scent, moths: Int }

// There's a `following` for each scent that has a source. `lean` is the breeze's, in degrees.
pub data Census { ledger: Ledger, following: List<Following>, lean: Int }

pub fn take_of(world: World) -> Census {
  // The ledger leaves no moth out.
  claim result.ledger.drunk == world.moths.sum(moth => moth.mind.tank.drunk)
  claim result.ledger.carried == world.moths.sum(moth => moth.mind.tank.carried)
  claim result.ledger.drunk == result.ledger.carried + result.ledger.burned
  claim every entry in result.following {
    entry.moths == world.moths.count(moth => moth.mind.search.trail == entry.scent)
  }

  Census {
    ledger: ledger_of(world.moths),
    following: Scent.all.filter(scent => world.has(scent)).map(scent => Following {
      scent,
      moths: world.moths.count(moth => moth.mind.search.trail == scent),
    }),
    lean: world.wind.lean.to_degrees().round().to_int_clamped(),
  }
}

pub fn Census.has(self, scent: Scent) -> Bool { @following.any(entry => entry.scent == scent) }

// Each figure is added up by itself, and they still balance.
fn ledger_of(moths: [Moth]) -> Ledger {
  claim result.drunk == result.carried + result.burned
  claim result.drunk == moths.sum(moth => moth.mind.tank.drunk)
  claim result.carried == moths.sum(moth => moth.mind.tank.carried)

  var ledger = Ledger { drunk: 0, carried: 0, burned: 0 }
  for moth in moths {
    ledger.drunk += moth.mind.tank.drunk
    ledger.carried += moth.mind.tank.carried
    ledger.burned += moth.mind.tank.burned
  }

  ledger
}
