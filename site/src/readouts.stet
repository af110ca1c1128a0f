// The words and figures that lie over the street.
import ./census { Census }
import ./fuel
import ./portrait { Portrait, strip_ticks }
import ./stage

pub view Title() {
  <header data-part="title">
    <h1>"Violet Plume"</h1>
    <p>"Drag the grate. Tap the air to hang a rival scent. Sweep through it to stir the breeze."</p>
  </header>
}

pub view Tally(census: Census) {
  <aside class="tally" data-part="tally" aria-label="The swarm">
    <dl class="following">
      for entry in census.following {
        <div class="scent-{entry.scent.name}">
          <dt>"After {entry.scent.label.lower_ascii()}"</dt>
          <dd>{entry.moths.with_noun("moth", "moths")}</dd>
        </div>
      }
    </dl>
    <dl class="ledger">
      <div><dt>"Fuel drunk"</dt><dd>{census.ledger.drunk.with_commas()}</dd></div>
      <div><dt>"= carried"</dt><dd>{census.ledger.carried.with_commas()}</dd></div>
      <div><dt>"+ burned"</dt><dd>{census.ledger.burned.with_commas()}</dd></div>
    </dl>
  </aside>
}

pub view MothCard(moth: Portrait) {
  <aside class="moth" data-part="card" aria-label="The moth in the spotlight">
    <div>
      <h2>"Moth {moth.number.with_commas()}"</h2>
      <button
        class="ghost"
        disabled={not moth.can_hunt_again}
        // A held Enter would otherwise click it over and over.
        on.keydown={if event.repeat and event.key == "Enter" { event.prevent_default() }}
        on.click={stage.order(:hunt_again)}
      >
        "Hunt again"
      </button>
    </div>
    <p>{moth.doing}</p>
    <svg viewBox="0 0 {strip_ticks} 12" role="img" aria-label="Its whiffs in the last six seconds">
      for i, whiff in moth.whiffs key i {
        <rect class="scent-{whiff.scent.name}" x={whiff.start} width={whiff.ticks} height="12"/>
      }
    </svg>
    <h3>"Expects gaps of"</h3>
    <dl class="memories">
      for memory in moth.memories {
        <div class="scent-{memory.scent.name}" aria-current={memory.is_in_use}>
          <dt>{memory.scent.label}</dt>
          <dd>{memory.usual_gap}</dd>
        </div>
      }
    </dl>
    <dl>
      <div>
        <dt>"Fuel"</dt><dd>"{moth.fuel.with_commas()} of {fuel.capacity.with_commas()}"</dd>
      </div>
    </dl>
  </aside>
}
