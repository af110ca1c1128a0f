// What the viewer's pointer does to the world. A drag carries the source that it began on, or else
// stirs the air. Places are given as a `uv` in the window.
import shading { Vec2 }
import ./arrangement
import ./scent { Scent }
import ./street
import ./world { World }

// A stroke that's shorter than this waits until the pointer has gone further.
const shortest_stroke: F32 = 1.5

// `offset` goes from the pointer to the source, so that it doesn't jump as it's picked up.
type Grip = empty | carrying(scent: Scent, offset: Vec2) | stirring(from: Vec2, to: Vec2)

pub type Hand { grip: Grip = :empty }

pub fn Hand.new() -> Hand { Hand {} }

pub fn Hand.press(edit self, world: World, uv: Vec2) {
  at = street.place_at(world.view, uv)
  @grip = if world.source_near(at) is some(held) {
    :carrying(held.scent, held.at - at)
  } else {
    :stirring(at, at)
  }
}

pub fn Hand.drag(edit self, edit world: World, uv: Vec2) {
  at = street.place_at(world.view, uv)
  match @grip {
    :empty => {}
    :carrying(scent, offset) => world.move_source(scent, at + offset)
    :stirring(from, _) => @grip = :stirring(from, at)
  }
}

// A flick may be over before the next tick, so what's left of its stroke counts now.
pub fn Hand.release(edit self, edit world: World) {
  @stir(edit world)
  @grip = :empty
}

// A tap on the road calls the grate there. One in the air hangs a rival there, or calls the nearest
// if they're all up already.
pub fn tap(edit world: World, uv: Vec2) {
  at = street.place_at(world.view, uv)
  if world.source_near(at) is not none { return }
  if at.y > street.doorstep_y {
    world.move_source(:violet, at)
  } else if Scent.all.first_where(scent => not world.has(scent)) is some(missing) {
    // Near an edge, the basket would hang some way from the tap, where there may be one already.
    place = arrangement.allowed_place(missing, at, world.view)
    if world.source_near(place) is none { world.add_source(missing, place) }
  } else if world.rivals().min_by(rival => (rival.at - at).length()) is some(nearest) {
    world.move_source(nearest.scent, at)
  }
}

// Call this once a tick, so that a stroke's length says how fast the pointer moved.
pub fn Hand.stir(edit self, edit world: World) {
  :stirring(from, to) = @grip else return
  if (to - from).length() < shortest_stroke { return }
  world.stir(from.mix(to, 0.5), to - from)
  @grip = :stirring(to, to)
}
