const view = street.view_for(1.6)

fn blow(edit wind: Wind, ticks: Int) {
  for tick in 0..ticks { wind.tick(F32(tick) * tick_seconds) }
}

test "the breeze rises, however far it's made to lean" (lean: i8) {
  var wind = Wind.new(view, 0, 1)
  wind.set_lean(F32(lean))
  blow(edit wind, 30)
  expect wind.breeze.y < -1
  expect lean == 0 or (wind.breeze.x > 0) == (lean > 0)
}

test "a stroke drives the air along its path, and the eddies that it leaves die away" {
  var stirred = Wind.new(view, 0, 1), calm = Wind.new(view, 0, 1)
  stirred.stir(vec2(0, -50), vec2(0, 5))
  blow(edit stirred, 6)
  blow(edit calm, 6)
  expect stirred.at(vec2(0, -50)).y > calm.at(vec2(0, -50)).y + 10
  expect stirred.at(vec2(70, -50)) == calm.at(vec2(70, -50))

  blow(edit stirred, 90)
  expect stirred.stirred.is_empty()
}

test "stirring to the left for long enough turns the breeze around" {
  var wind = Wind.new(view, 1, 1)
  for _ in 0..100 { wind.stir(vec2(0, -50), vec2(-4, 0)) }
  expect wind.stirred.size == most_stirred_eddies
  blow(edit wind, 120)
  expect wind.breeze.x < -8
}
