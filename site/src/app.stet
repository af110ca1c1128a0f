// The page: a canvas that fills the window, with a few words and controls over it. Each of those is
// marked with a `data-part`, by which the tests of the layout find them all.
import browser
import shading { Vec2, vec2 }
import extra/gestures
import ./help
import ./keyboard
import ./readouts
import ./rhythm_panel { RhythmPanel }
import ./stage
import ./toolbar { Toolbar }

view Page() {
  <main class="dark" on.keydown={keyboard.hear(event)}>
    <Street/>
    <readouts.Title/>
    if stage.lacks_gpu {
      <p class="notice">"This page needs WebGPU."</p>
    } else {
      // These two are there even when they're empty, so that a basket can be hung clear of them.
      <div class="figures">
        if stage.latest_census is some(census) {
          <readouts.Tally census={census}/>
          <RhythmPanel census={census}/>
        }
      </div>
      <div class="card-room">
        if stage.latest_portrait is some(moth) { <readouts.MothCard moth={moth}/> }
      </div>
      if stage.latest_census is some(census) { <Toolbar census={census}/> }
    }
    <help.Help/>
  </main>
}

view Street() {
  var pointers = gestures.Pointers.new()

  // The first pointer that goes down is the viewer's hand until it's lifted. Others do nothing.
  var hand_id: Int? = none

  fn press(event: PointerEvent) {
    if event.button != 0 { return }
    @pointers.press(event)
    if @pointers.count() > 1 { return }
    @hand_id = event.id
    stage.order(:press(uv_of(event)))
  }

  fn move(event: PointerEvent) {
    if @pointers.move(event) is not none and @hand_id == event.id {
      stage.order(:drag(uv_of(event)))
    }
  }

  fn let_go(event: PointerEvent) {
    if @hand_id != event.id { return }
    @hand_id = none
    stage.order(:release)
  }

  fn lift(event: PointerEvent) {
    let_go(event)
    if @pointers.lift(event) { stage.order(:tap(uv_of(event))) }
  }

  <canvas
    role="img"
    aria-label="A street at night. Violet steam rises from a grate, and the tracks of moths zigzag toward it."
    on.mount={stage.use_canvas(element)}
    on.pointerdown={press(event)}
    on.pointermove={move(event)}
    on.pointerup={lift(event)}
    on.pointercancel={
      let_go(event)
      @pointers.cancel(event)
    }
  ></canvas>
}

fn uv_of(event: PointerEvent) -> Vec2 {
  vec2(F32(event.x / max(event.width, 1.0)), F32(event.y / max(event.height, 1.0)))
}
