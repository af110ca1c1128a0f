import shading { vec2 }
import ./arrangement
import ./wind { Wind }

const view = street.view_for(1.6)

// The air after six seconds of steam from this source, and the steam itself.
fn air_from(take mouth: Source) -> (Air, Plume) {
  var wind = Wind.new(view, 1, 1), steam = Plume.new(mouth.scent), air = Air.new(view)
  for _ in 0..180 {
    mouth.tick()
    steam.drift(wind)
    steam.breathe(mouth, wind, mouth.age)
    air.gather([steam], [mouth])
  }

  (air, steam)
}

test "a scent is smelled in its steam, and nowhere else" {
  scent = each(Scent.violet, Scent.honeysuckle, Scent.jasmine)
  mouth = Source.new(scent, arrangement.allowed_place(scent, vec2(-40, -30), view))
  (air, steam) = air_from(mouth)
  thick = steam.puffs.filter(puff => puff.strength() > 0.9)
  expect thick.size > 100 and thick.all(puff => air.senses_at(puff.at, 0.5).whiff == scent)
  for x in -80..80 by 2 {
    for y in -100..0 by 2 {
      at = vec2(F32(x), F32(y))
      if air.senses_at(at, 0.5).whiff is none or (at - mouth.at).length() < source.reach {
        continue
      }

      expect steam.puffs.any(puff => puff.strength() > 0 and (puff.at - at).length() < 0.75)
    }
  }
}

test "nectar is tasted only at the source, and dew only on the ground" {
  (air, _) = air_from(Source.new(:jasmine, vec2(0, -60)))
  expect air.senses_at(vec2(-4, -60), 1) == Senses { whiff: :jasmine, nectar: :jasmine }
  expect air.senses_at(vec2(-5, -60), 1) == Senses {}
  expect air.senses_at(vec2(-5, -20), 1) == Senses { is_on_ground: true }
}
