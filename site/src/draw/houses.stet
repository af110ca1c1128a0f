// A row of narrow gabled houses. They're kept dark, so that the moths' tracks show against them.
import shading {
  Camera2d, Quad, Rgb, Rgba, Vec2, floor, fract, noise, random, rgb, smoothstep, step, vec2,
}
import ../street { doorstep_y }
import ./lamps
import ./shapes { box, cell_random, cover }

const usual_width: F32 = 16
const floor_height: F32 = 7
const gable_height: F32 = 10
const night_light = rgb(0.013, 0.019, 0.044)

type Gable = pointed | stepped | bell | mansard

pub data House { middle: F32, half_width: F32, floors: F32, gable: Gable, paint: Rgb, number: F32 }

pub fn row(view: Camera2d) -> List<House> {
  each_way = (view.size.x / usual_width / 2).to_int_clamped(0, 99) + 2
  List.filled_by(each_way * 2, k => House.numbered(k - each_way))
}

fn party_wall(number: Int) -> F32 { (F32(number) + random(number + 500) * 0.35) * usual_width }

fn House.numbered(number: Int) -> House {
  (left, right) = (party_wall(number), party_wall(number + 1))
  House {
    middle: (left + right) / 2,
    half_width: (right - left) / 2,
    floors: floor(2.6 + random(number + 611) * 1.9),
    gable: Gable.all[(number * 3 + number / 3).floor_mod(4)],
    paint: rgb(0.38, 0.2, 0.19).mix(rgb(0.13, 0.24, 0.3), random(number + 800))
      * (0.55 + random(number + 900) * 0.6),
    number: F32(number),
  }
}

fn House.eaves(self) -> F32 { @floors * floor_height + 1 }

pub fn House.quad(self) -> Quad {
  half_height = (@eaves() + gable_height + 1) / 2
  Quad {
    center: vec2(@middle, doorstep_y - half_height),
    across: vec2(@half_width + 0.3, 0),
    down: vec2(0, half_height),
  }
}

pub fn House.color_at(self, place: Vec2) -> Rgba {
  // From here on, x is measured from the middle of the house, and y up from its doorstep.
  at = vec2(place.x - @middle, doorstep_y - place.y)
  outline = @outline(at)
  trim = max(cover(-outline - 0.3), cover((at.y - floor_height - 0.3).abs() - 0.18))
  light = night_light * (0.55 + at.y * 0.018) + lamps.light_at(place)
  wall = (@paint * bricks(at)).mix(rgb(0.55, 0.55, 0.6), trim * 0.55) * light
  @with_windows(wall, at, light).with_alpha(cover(outline))
}

fn House.outline(self, at: Vec2) -> F32 {
  (out, up) = (at.x.abs() / @half_width, (at.y - @eaves()) / gable_height)
  roof = match @gable {
    :pointed => (up - (1 - out) * 0.9) * 0.7
    :stepped => up - floor((1 - out) * 4.6 + 1) * 0.18
    :bell => up - smoothstep(0.95, 0.25, out) * 0.72 - max(0.16 - out * out * 1.4, 0)
    :mansard =>
      min(up - min((1 - out) * 2.2, 0.55), box(vec2(at.x - 3.5, up * 10), vec2(0.8, 8)) / 10)
  }

  max(roof * gable_height, at.x.abs() - @half_width - 0.05)
}

fn bricks(at: Vec2) -> F32 {
  courses = vec2(at.x / 1.1 + floor(at.y / 0.45) * 0.5, at.y / 0.45)
  mortar = smoothstep(0, 0.25, fract(courses.y)) * smoothstep(0, 0.1, fract(courses.x))
  (0.55 + mortar * 0.25 + cell_random(courses) * 0.25) * (0.7 + noise(at * 0.3) * 0.5)
}

// Each floor has three windows, and the attic has one. One on the ground floor is a door.
fn House.with_windows(self, wall: Rgb, at: Vec2, light: Rgb) -> Rgb {
  bay_width = @half_width * 0.6
  (bay, level) = (floor(at.x / bay_width + 0.5), floor(at.y / floor_height))
  is_attic = level == @floors
  if bay.abs() > 1 or level > @floors or (is_attic and bay != 0) { return wall }

  is_door = level == 0 and bay == floor(fract(@number * 0.37) * 3) - 1
  inside = at - vec2(bay * bay_width, level * floor_height + (if is_door { 2.7 } else { 3.8 }))
  half_size = if is_door {
    vec2(1.3, 2.7)
  } else if is_attic {
    vec2(0.8, 1.2)
  } else {
    vec2(1.15, 1.9)
  }

  edge = box(inside, half_size)
  bars = min(inside.x.abs(), (inside.y - half_size.y * 0.35).abs()) - 0.07
  luck = cell_random(vec2(@number * 3 + bay, level + 20))
  pane = if is_door { @paint * light * 0.35 } else { glass(inside, luck) }
  spill = if is_door { 0 } else { step(lit_above, luck) * smoothstep(2, -1, edge) * 0.03 }
  (wall + candlelight * spill)
    .mix(light * 0.5, cover(edge - 0.18))
    .mix(pane, cover(max(edge, -bars)))
}

const lit_above: F32 = 0.87
const candlelight = rgb(1, 0.46, 0.13)

// A few windows are lit from within, between their curtains. The rest reflect the sky.
fn glass(at: Vec2, luck: F32) -> Rgb {
  if luck < lit_above {
    return night_light * (0.1 + luck * 0.12 + max(at.y - at.x, 0) * 0.04)
  }

  curtain = smoothstep(0, 0.15, at.x.abs() - 0.55 + at.y * 0.2) * (0.6 + 0.15 * (at.x * 22).sin())
  candlelight * ((0.1 + fract(luck * 91) * 0.3) * (1 - curtain) * (1 - at.y * 0.15))
}
