// What the page says about the moth in the spotlight.
import ./mind { Mind }
import ./scent { Scent }
import ./search { Search }
import ./spotlight { Mark, Spotlight }
import ./street { as_seconds, ticks_per_second }
import ./world { World }

// The strip of whiffs goes back this many ticks.
pub const strip_ticks = 6 * ticks_per_second

// A run of ticks that all had the same scent. The strip ends at the present, at `strip_ticks`.
pub data Whiff { scent: Scent, start: Int, ticks: Int }

// The gap that the moth expects of a scent. It's in use while the moth follows that scent.
pub data Memory { key scent: Scent, usual_gap: Text, is_in_use: Bool }

// `number` counts from 1.
pub data Portrait {
  number: Int,
  doing: Text,
  memories: List<Memory>,
  fuel: Int,
  whiffs: List<Whiff>,
  can_hunt_again: Bool,
}

pub fn of(spotlight: Spotlight, world: World) -> Portrait {
  mind = world.moths[spotlight.number].mind
  Portrait {
    number: spotlight.number + 1,
    doing: describe(mind),
    memories: memories_of(mind.search),
    fuel: mind.tank.carried,
    whiffs: whiffs_in(spotlight.track),
    can_hunt_again: mind.can_hunt_again(),
  }
}

fn memories_of(search: Search) -> List<Memory> {
  Scent.all.map(scent => Memory {
    scent,
    usual_gap: as_seconds(search.usual_gap(scent)),
    is_in_use: search.trail == scent,
  })
}

fn describe(mind: Mind) -> Text {
  search = mind.search
  match mind.activity {
    :searching if search.trail is none => "Roaming, with no scent"
    :searching if search.is_surging() => "Surging upwind"
    :searching => "Sweep {search.sweeps}, for {as_seconds(search.width())}"
    :drinking => "Drinking"
    :sated => "Full, and drifting away"
    :spent => "Out of fuel, and falling"
    :sipping => "Sipping dew"
  }
}

fn whiffs_in(track: [Mark]) -> List<Whiff> {
  recent = track[max(track.size - strip_ticks, 0)..]
  var whiffs = List<Whiff>()
  for k, mark in recent {
    scent = mark.whiff else continue
    if k > 0 and recent[k - 1].whiff == scent {
      whiffs[whiffs.size - 1].ticks += 1
    } else {
      whiffs.push(Whiff { scent, start: strip_ticks - recent.size + k, ticks: 1 })
    }
  }

  whiffs
}
