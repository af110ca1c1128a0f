// The wind is a steady breeze, which always rises from the warm street, and the eddies that ride on
// it. Some eddies come by themselves, and the viewer stirs up others.
import shading { Camera2d, Vec2, clamp, direction, sin, smoothstep, vec2 }
import ./dice { Dice }
import ./lattice { Lattice }
import ./street { tick_seconds }

const breeze_speed: F32 = 10.5

// The breeze never leans further than this from straight up, in radians.
pub const most_lean: F32 = 1.25

// There's an eddy of the street's own for each this much of the street's area.
const area_per_eddy: F32 = 190
const most_stirred_eddies = 60

// `spin` is roughly its fastest speed, and is positive if it turns clockwise.
type Eddy { at: Vec2, radius: F32, spin: F32, age: F32 = 0, life: F32 }

// `lean` is the angle that the breeze wavers around, and is positive toward the right. `across` and
// `down` hold the wind's velocity at each point of the lattice.
pub type Wind {
  pub readonly lean: F32,
  pub readonly breeze: Vec2,
  eddies: List<Eddy>,
  stirred: List<Eddy> = [],
  bounds: Camera2d,
  lattice: Lattice,
  across: List<F32>,
  down: List<F32>,
  dice: Dice,
}
  // That's 72 degrees, which is the end of the toolbar's slider.
  claim not (@lean.abs() > 1.2566)

pub fn Wind.new(view: Camera2d, wanted_lean: F32, seed: u32) -> Wind {
  lean = clamp(wanted_lean, -most_lean, most_lean)
  (bounds, lattice) = (street.bounds_around(view), Lattice.new(view, 2))
  var dice = Dice.new(seed), eddies = List<Eddy>()
  for _ in 0..(bounds.size.x * bounds.size.y / area_per_eddy).to_int_clamped(0, 999) {
    eddy = Eddy.random(bounds, edit dice)
    eddies.push(Eddy { ..eddy, age: dice.between(0, eddy.life) })
  }

  var wind = Wind {
    lean,
    breeze: breeze_at(lean),
    eddies,
    bounds,
    lattice,
    across: lattice.zeros(),
    down: lattice.zeros(),
    dice,
  }

  wind.fill_lattice()
  wind
}

// The street gets new eddies to suit its size, but all that the viewer did to the wind lasts.
pub fn Wind.resize(edit self, view: Camera2d, seed: u32) {
  self = Wind { ..Wind.new(view, @lean, seed), breeze: @breeze, stirred: @stirred }
  @fill_lattice()
}

// Most eddies are small. They curl the steam, and the few large ones make the whole plume snake.
fn Eddy.random(bounds: Camera2d, edit dice: Dice) -> Eddy {
  radius = 6 + dice.between(0, 1).powi(4) * 24
  Eddy {
    at: street.place_at(bounds, dice.uv()),
    radius,
    spin: dice.between(1.8, 3.8) * (if dice.chance(0.5) { 1 } else { -1 }),
    life: dice.between(3, 6),
  }
}

fn breeze_at(lean: F32) -> Vec2 { direction(lean).perpendicular() * -breeze_speed }

pub fn Wind.at(self, place: Vec2) -> Vec2 {
  vec2(@lattice.sample(@across, place), @lattice.sample(@down, place))
}

pub fn Wind.set_lean(edit self, lean: F32) { @lean = clamp(lean, -most_lean, most_lean) }

// A hand has moved this far through the air. Like an oar, it leaves an eddy on either side, and it
// pulls the whole breeze a little its way.
pub fn Wind.stir(edit self, at: Vec2, stroke: Vec2) {
  aside = stroke.normalize_or_zero().perpendicular() * 5
  spin = min(stroke.length() * 1.6, 14)
  @stirred.push(Eddy { at: at + aside, radius: 13, spin, age: 0.3, life: 3 })
  @stirred.push(Eddy { at: at - aside, radius: 13, spin: -spin, age: 0.3, life: 3 })
  @stirred.remove_range(0, max(@stirred.size - most_stirred_eddies, 0))
  @set_lean(@lean + stroke.x * 0.007)
}

pub fn Wind.tick(edit self, time: F32) {
  waver = sin(time * 0.11) * 0.09 + sin(time * 0.031) * -0.1
  @breeze = @breeze.mix(breeze_at(@lean + waver), tick_seconds)
  for k in 0..@eddies.size {
    moved = @carry(@eddies[k])
    @eddies[k] = if moved.age < moved.life { moved } else { Eddy.random(@bounds, edit @dice) }
  }

  @stirred = @stirred.map(eddy => @carry(eddy)).filter(eddy => eddy.age < eddy.life)
  @fill_lattice()
}

fn Wind.carry(self, eddy: Eddy) -> Eddy {
  Eddy { ..eddy, at: eddy.at + @at(eddy.at) * tick_seconds, age: eddy.age + tick_seconds }
}

// Adds up the breeze and the eddies at each point of the lattice.
fn Wind.fill_lattice(edit self) {
  @across.fill(@breeze.x)
  @down.fill(@breeze.y)
  for eddy in @eddies + @stirred {
    spin = eddy.spin * 3.5 * smoothstep(0, 0.6, eddy.age) * smoothstep(0, 2, eddy.life - eddy.age)
    @lattice.for_each_near(eddy.at, eddy.radius, (index, offset) => {
      falloff = 1 - offset.length_squared()
      @across[index] -= offset.y * falloff * falloff * spin
      @down[index] += offset.x * falloff * falloff * spin
    })
  }
}
