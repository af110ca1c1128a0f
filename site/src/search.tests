fn wait_for(edit search: Search, ticks: Int) {
  for _ in 0..ticks { search.sense(none) }
}

// How many ticks the surge after a whiff lasts, and then each sweep, if no other whiff comes.
fn moves_after_a_whiff(usual_gap: Gap) -> List<Int> {
  var search = Search.new(usual_gap, :left), lengths = List.filled(most_sweeps + 1, 0)
  search.sense(:violet)
  while search.trail is not none {
    lengths[search.sweeps] += 1
    search.sense(none)
  }

  lengths
}

test "a moth that loses the scent sweeps wider and wider, and then gives up" {
  expect moves_after_a_whiff(2) == [3, 5, 7, 9, 11, 13, 15, 17]
}

test "a moth that's used to long gaps takes longer over each sweep" {
  expect moves_after_a_whiff(40) == [8, 18, 33, 48, 63, 78, 93, 108]
}

test "a moth learns the rhythm of a plume, whatever it expected" (expected: Gap) {
  gap = each(1, 7, 33, 90)
  var search = Search.new(expected, :right)
  for _ in 0..20 {
    search.sense(:violet)
    wait_for(edit search, gap)
  }

  expect search.usual_gap(:violet) == gap
}

test "a rival's whiff ends the sweep, and the moth follows the rival" {
  var search = Search.new(10, :left)
  search.sense(:violet)
  wait_for(edit search, 20)
  expect search.width() == 13
  search.sense(:jasmine)
  expect search.is_surging() and search.trail == :jasmine
}

test "a moth never follows a scent that it hasn't smelled" (whiffs: List<(Scent?, u8)>) {
  var search = Search.new(10, :left), smelled = Set<Scent>()
  for (whiff, pause) in whiffs {
    if whiff is some(scent) { smelled.add(scent) }
    search.sense(whiff)
    wait_for(edit search, pause)
    if search.trail is some(followed) { expect smelled.has(followed) }
  }
}

test "a moth that gives up is more patient the next time" {
  var search = Search.new(1, :left)
  search.sense(:violet)
  wait_for(edit search, 90)
  expect search.trail is none and search.usual_gaps == [21, 1, 1]
}

test "a gap counts toward the scent that it began in, and the sweeps go by the one that ends it" {
  (last_whiff, surge, first_sweep) = each((Scent.jasmine, 5, 11), (Scent.violet, 6, 13))
  var search = Search.new(20, :left)
  search.sense(:violet)
  wait_for(edit search, 40)
  search.sense(last_whiff)
  expect search.usual_gaps == [25, 20, 20]
  expect search.is_surging() and search.trail == last_whiff

  var lengths = [0, 0, 0]
  while search.sweeps < 2 {
    lengths[search.sweeps] += 1
    search.sense(none)
  }

  expect lengths == [surge, first_sweep, 0]
}

test "a moth learns a rhythm for each scent, and keeps them all when it lets go of the trail" {
  var search = Search.new(20, :left)
  for (scent, gap) in [(Scent.jasmine, 60), (Scent.violet, 4), (Scent.honeysuckle, 30)] {
    for _ in 0..20 {
      search.sense(scent)
      wait_for(edit search, gap)
    }
  }

  search.give_up()
  expect Scent.all.map(scent => search.usual_gap(scent)) == [4, 30, 60]
}
