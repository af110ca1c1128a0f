// The words and figures that lie over the street.
import ./census { Census }

pub view Title() {
  <header>
    <h1>"Violet Plume"</h1>
    <p>"Drag the grate. Tap the air to hang a rival scent. Sweep through it to stir the breeze."</p>
  </header>
}

pub view Tally(census: Census) {
  <aside class="tally" aria-label="The swarm">
    <dl class="following">
      for entry in census.following {
        <div class="scent-{entry.scent.name}">
          <dt>"After {entry.scent.label.lower_ascii()}"</dt>
          <dd>{entry.moths.with_noun("moth", "moths")}</dd>
        </div>
      }
    </dl>
    <dl class="ledger">
      <div><dt>"Fuel drunk"</dt><dd>{census.ledger.drunk.with_commas()}</dd></div>
      <div><dt>"= carried"</dt><dd>{census.ledger.carried.with_commas()}</dd></div>
      <div><dt>"+ burned"</dt><dd>{census.ledger.burned.with_commas()}</dd></div>
    </dl>
  </aside>
}
