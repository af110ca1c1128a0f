// A moth's night: it searches, drinks its fill, drifts until it's hungry, and searches again.
import ./fuel { Drops, Tank }
import ./scent { Scent }
import ./search { Gap, Search, Side }

// These are drops for each tick.
const nectar_sip = 50
const dew_sip = 12
const search_cost = 1
const drift_cost = 4

// With this much dew inside it, a spent moth flies again.
const enough_dew = 1500

// A moth that's sent to hunt again sets off with no more than this.
const hunting_load = 1500

// A moth that's `sated` is too heavy to care for any smell. One that's `spent` can't beat its
// wings, so it falls to the wet street, where it's `sipping` dew.
pub type Activity = searching | drinking | sated | spent | sipping

// All that a moth knows of the street in one tick, apart from the wind. `nectar` is what its feet
// taste, if they're on a source.
pub data Senses { whiff: Scent? = none, nectar: Scent? = none, is_on_ground: Bool = false }

// The moth grows hungry again when its fuel is down to `appetite`.
pub type Mind {
  pub readonly activity: Activity,
  pub readonly search: Search,
  pub readonly tank: Tank,
  appetite: Drops,
}
  // It only drinks from a source whose scent it followed, and otherwise only follows one to search.
  claim if @activity == :drinking { @search.is_surging() }
  claim if @activity is :sated | :spent | :sipping { @search.trail is none }

pub fn Mind.new(usual_gap: Gap, side: Side, first_meal: Drops, appetite: Drops) -> Mind {
  claim result.search.trail is none
  claim every scent: Scent { result.search.usual_gap(scent) == usual_gap }

  Mind {
    activity: :searching,
    search: Search.new(usual_gap, side),
    tank: Tank.new(first_meal),
    appetite,
  }
}

pub fn Mind.tick(edit self, senses: Senses) {
  spec was_flying = old @activity is :searching | :sated
  spec is_at_source = old @activity == :drinking and senses.nectar == old @search.trail

  // While it searches, all of Search.sense's claims hold for the whole moth.
  claim if old @activity == :searching and @activity != :spent {
    @search == after_sensing(old @search, senses.whiff)
  }

  // It never steers by a source that it hasn't smelled, or lands on one. Search.sense claims the
  // first of these too, but here it also covers a moth that's drinking, drifting or falling.
  claim @search.trail is none or @search.trail == senses.whiff or @search.trail == old @search.trail
  claim if @activity == :drinking and old @activity != :drinking {
    senses.whiff is not none and senses.nectar == senses.whiff
  }

  // Its sweeps widen only while the scent is missing, and a whiff ends the sweep. These likewise
  // say of every activity what Search.sense says of a search.
  claim if @search.width() > old @search.width() { senses.whiff is none }
  claim if senses.whiff is not none { @search.width() == 0 }

  // What it has learned lasts through a meal, a rest or a fall.
  claim if old @activity != :searching or @activity == :spent {
    @search.usual_gaps == old @search.usual_gaps
  }

  // Flying always burns fuel, and nothing else does. Fuel only comes from a source or the street.
  claim (@tank.burned > old @tank.burned) == (was_flying and @activity != :spent)
  claim @tank.burned >= old @tank.burned and @tank.drunk >= old @tank.drunk
  claim if @tank.drunk != old @tank.drunk { is_at_source or old @activity == :sipping }

  // It lands on any source that it smells and tastes, and drinks until it's full. Then it drifts
  // until it's hungry.
  claim if old @activity == :searching and @activity != :spent {
    (@activity == :drinking) == (senses.whiff is not none and senses.nectar == senses.whiff)
  }

  claim if is_at_source and not old @tank.is_full() { @tank.drunk > old @tank.drunk }
  claim if is_at_source {
    @activity == (if @tank.is_full() { :sated } else { :drinking })
  }

  claim if old @activity == :sated and @activity != :spent {
    @activity == (if @tank.carried <= old @appetite { :searching } else { :sated })
  }

  // It only falls if it runs dry. It finds dew on the ground and nowhere else, so it isn't lost.
  claim if was_flying and old @tank.carried >= drift_cost { @activity != :spent }
  claim if old @activity == :spent and senses.is_on_ground { @activity == :sipping }
  claim if @activity == :sipping and old @activity != :sipping { senses.is_on_ground }
  claim if old @activity == :sipping {
    @tank.carried > old @tank.carried or @activity == :searching
  }

  match @activity {
    :searching => @keep_searching(senses)
    :drinking => @drink(senses.nectar)
    :sated => @drift()
    :spent => if senses.is_on_ground { @activity = :sipping }
    :sipping => @sip_dew()
  }
}

// A claim can't edit a value, so it names the result of a step by taking the step on a copy.
spec fn after_sensing(search: Search, whiff: Scent?) -> Search {
  var after = search
  after.sense(whiff)
  after
}

// The moth has left the street, and whatever trail it had is behind it.
pub fn Mind.lose_trail(edit self) {
  claim @search.trail is none and @search.usual_gaps == old @search.usual_gaps
  claim @tank == old @tank

  if @activity == :drinking { @activity = :searching }
  @search.give_up()
}

pub fn Mind.can_hunt_again(self) -> Bool {
  claim result == (@activity is :searching | :drinking | :sated)

  @activity is not :spent | :sipping
}

// A heavy moth won't hunt. It burns what it sheds, so that every drop is still accounted for.
pub fn Mind.hunt_again(edit self) {
  proved require @can_hunt_again()

  if @tank.carried > hunting_load { _ = @tank.burn(@tank.carried - hunting_load) }
  @activity = :searching
  @search.give_up()
}

fn Mind.keep_searching(edit self, senses: Senses) {
  require @activity == :searching

  if not @tank.burn(search_cost) {
    @search.give_up()
    @activity = :spent
    return
  }

  @search.sense(senses.whiff)
  if senses.whiff is not none and senses.nectar == senses.whiff { @activity = :drinking }
}

// If the source is taken away in the middle of a meal, the moth takes up the search again.
fn Mind.drink(edit self, nectar: Scent?) {
  if nectar != @search.trail {
    @activity = :searching
    return
  }

  @tank.drink(nectar_sip)
  if @tank.is_full() {
    @search.give_up()
    @activity = :sated
  }
}

fn Mind.drift(edit self) {
  require @activity == :sated

  if not @tank.burn(drift_cost) {
    @activity = :spent
  } else if @tank.carried <= @appetite {
    @activity = :searching
  }
}

fn Mind.sip_dew(edit self) {
  @tank.drink(dew_sip)
  if @tank.carried >= enough_dew { @activity = :searching }
}
