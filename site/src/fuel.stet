// A moth's fuel, in whole drops. Other modules can only change a Tank through these methods, so no
// drop is ever made or lost, whatever they do.

pub const capacity = 3000

pub type Drops = Int where 0 <= it <= capacity

// `drunk` and `burned` count from the moth's first meal.
pub type Tank { pub readonly drunk: Int, pub readonly carried: Drops, pub readonly burned: Int }
  claim @drunk == @carried + @burned
  claim @burned >= 0

// What a moth starts with was drunk too, earlier in the evening.
pub fn Tank.new(first_meal: Drops) -> Tank {
  claim result.carried == first_meal and result.burned == 0

  Tank { drunk: first_meal, carried: first_meal, burned: 0 }
}

pub fn Tank.is_full(self) -> Bool { @carried == capacity }

// Drinks as much of what's offered as there's room for.
pub fn Tank.drink(edit self, offered: Drops) {
  claim @carried == min(old @carried + offered, capacity)
  claim @burned == old @burned

  sip = min(offered, capacity - @carried)
  @carried += sip
  @drunk += sip
}

// Returns false, and burns nothing, if the tank can't pay in full.
pub fn Tank.burn(edit self, cost: Drops) -> Bool {
  claim result == (old @carried >= cost)
  claim @burned == old @burned + (if result { cost } else { 0 })
  claim @drunk == old @drunk

  if @carried < cost { return false }
  @carried -= cost
  @burned += cost
  true
}

expect Tank.new(capacity).is_full() and not Tank.new(capacity - 1).is_full()

test "a tank takes only what fits, and gives only what it has" {
  var tank = Tank.new(2990)
  tank.drink(25)
  expect (tank.drunk, tank.carried, tank.burned) == (3000, 3000, 0)
  expect tank.burn(2999)
  expect not tank.burn(2)
  expect (tank.drunk, tank.carried, tank.burned) == (3000, 1, 2999)
}
