// For each source, a choice of rhythm, and a chart of what the moths have made of it.
import icons { Icon }
import widgets/menus
import ./census { Census, Following }
import ./chart { Chart }
import ./rhythm { Rhythm }
import ./stage
import ./street

// The tallest bar is this high, in the chart's own units.
const chart_height = 28

// The style sheet shows one of these: the sources, or in a small window, a button that opens them.
pub view RhythmPanel(census: Census) {
  <Sources census={census}/>
  <menus.Popover
    class="ghost unfold"
    data-part="rhythms"
    popup_label="Rhythms and charts"
    popup_class="unfolded"
  >
    view label() { <Icon name={icons.chart_column}/> "Rhythms" }
    <Sources census={census}/>
    // A tap outside closes it too, but also reaches the street.
    <button class="ghost icon fold" aria-label="Fold away" on.click={menus.close_popover()}>
      <Icon name={icons.x}/>
    </button>
  </menus.Popover>
}

view Sources(census: Census) {
  <section class="rhythms" data-part="rhythms" aria-label="Rhythms">
    <h2>"Rhythms, and the gaps that moths expect"</h2>
    for entry in census.following { <SourceRow entry={entry}/> }
  </section>
}

view SourceRow(entry: Following) {
  <div class="source scent-{entry.scent.name}" role="group" aria-label={entry.scent.label}>
    <div>
      <h3>{entry.scent.label}</h3>
      <p>"median " <b>{entry.chart.median.map(gap => street.as_seconds(gap)) else "–"}</b></p>
    </div>
    <Bars chart={entry.chart}/>
    <div class="choices">
      for choice in Rhythm.all {
        <button
          class="ghost"
          aria-pressed={entry.rhythm == choice}
          on.click={stage.order(:choose_rhythm(entry.scent, choice))}
        >
          {choice.label}
        </button>
      }
    </div>
  </div>
}

view Bars(chart: Chart) {
  tallest = max(chart.bars.max() else 0, 1)

  <figure
    role="img"
    aria-label="Moths for each 0.2 s of expected gap: {chart.bars.map(bar => "{bar}").join(", ")}"
  >
    <svg viewBox="0 0 {chart.bars.size * 8} {chart_height}" preserveAspectRatio="none">
      for k, bar in chart.bars key k {
        // It's rounded up, so that even one moth shows.
        height = (bar * chart_height).ceil_div(tallest)
        <rect x={k * 8} y={chart_height - height} width="7" height={height}/>
      }
    </svg>
    <figcaption><span>"0"</span><span>"1"</span><span>"2"</span><span>"3 s"</span></figcaption>
  </figure>
}
