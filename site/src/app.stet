// The page: a canvas that fills the window, with a few words and controls over it.
import browser
import shading { Vec2, vec2 }
import extra/gestures
import ./help
import ./readouts
import ./stage
import ./toolbar { Toolbar }

view Page() {
  <main class="dark" on.keydown={help.hear(event)}>
    <Street/>
    <readouts.Title/>
    if stage.lacks_gpu {
      <p class="notice">"This page needs WebGPU."</p>
    } else if stage.latest_census is some(census) {
      <readouts.Tally census={census}/>
      if stage.latest_portrait is some(moth) { <readouts.MothCard moth={moth}/> }
      <Toolbar census={census}/>
    }
    <help.Help/>
  </main>
}

view Street() {
  var pointers = gestures.Pointers.new()

  fn press(event: PointerEvent) {
    if event.button != 0 { return }
    @pointers.press(event)
    stage.order(:press(uv_of(event)))
  }

  fn lift(event: PointerEvent) {
    stage.order(:release)
    if @pointers.lift(event) { stage.order(:tap(uv_of(event))) }
  }

  <canvas
    role="img"
    aria-label="A street at night. Violet steam rises from a grate, and the tracks of moths zigzag toward it."
    on.mount={stage.use_canvas(element)}
    on.pointerdown={press(event)}
    on.pointermove={
      if @pointers.move(event)?.pointer_count == 1 { stage.order(:drag(uv_of(event))) }
    }
    on.pointerup={lift(event)}
    on.pointercancel={
      @pointers.cancel(event)
      stage.order(:release)
    }
  ></canvas>
}

fn uv_of(event: PointerEvent) -> Vec2 {
  vec2(F32(event.x / max(event.width, 1.0)), F32(event.y / max(event.height, 1.0)))
}
