// The page's state: it finds a GPU, and plays the show on the canvas, frame by frame.
import browser
import gpu
import graphics
import ./census { Census }
import ./overlay
import ./portrait { Portrait }
import ./scent { Scent }
import ./show { Order, Show }

// The GPUs that the browser hands out are numbered, so that a new one can be told from the last.
type Gpu = unknown | missing | ready(number: Int)

// What's waiting for the next frame. A rival's order isn't complete until then, since it says where
// the words and controls are, and the window may yet change.
type Request = order(Order) | toggle_rival(Scent)

// Figures that changed on every frame couldn't be read.
const census_milliseconds = 240.0

var screen: HTMLCanvasElement? = none
var gpu_state = Gpu.unknown
var requests: List<Request> = []

// Someone who has asked for less motion gets a still picture, until they touch it.
pub var is_paused = Window.matches_media("(prefers-reduced-motion: reduce)")
pub var latest_census: Census? = none
pub var latest_portrait: Portrait? = none
pub live lacks_gpu = @gpu_state == :missing

pub fn use_canvas(canvas: HTMLCanvasElement) { @screen = canvas }

pub fn toggle_pause() { @is_paused = not @is_paused }

pub fn order(order: Order) { ask(:order(order)) }

pub fn toggle_rival(rival: Scent) { ask(:toggle_rival(rival)) }

// The show obeys at its next frame. A request that takes time to show also ends a pause.
fn ask(request: Request) {
  if takes_time_to_show(request) { @is_paused = false }
  if @gpu_state is :ready(_) { @requests.push(request) }
}

fn order_for(request: Request) -> Order {
  match request {
    :order(order) => order
    :toggle_rival(rival) => :toggle_rival(rival, overlay.covers())
  }
}

fn takes_time_to_show(request: Request) -> Bool {
  match request {
    :order(:release | :new_exposure) => false
    :order(:hunt_again) => @latest_portrait is some(moth) and moth.can_hunt_again
    else => true
  }
}

// A browser may take its GPU away, as after a long sleep, and then have none for a while.
task find_gpu {
  var found = 0
  loop {
    if await gpu.start() {
      found += 1
      @gpu_state = :ready(found)
      await gpu.lost()
      @gpu_state = :unknown
    } else {
      @gpu_state = :missing
    }

    await sleep(2s)
  }
}

task play {
  run while @screen is some(canvas)

  var last_frame = await next_frame(canvas), last_gpu = copy @gpu_state
  var show = Show.new(canvas), census_due = 0.0
  loop {
    now = await next_frame(canvas)
    if replace(edit last_gpu, @gpu_state) != @gpu_state { show.repaint(canvas) }
    show.fit(canvas)
    given = replace(edit @requests, [])
    for request in given { show.obey(order_for(request)) }

    seconds = (now - replace(edit last_frame, now)) / 1000.0
    show.play(canvas, if @is_paused { 0.0 } else { seconds })
    @latest_portrait = show.spotlight.map(spotlight => portrait.of(spotlight, show.world))
    if now >= census_due or not given.is_empty() {
      @latest_census = census.take_of(show.world)
      census_due = now + census_milliseconds
    }
  }
}

// Waits for a frame that has a GPU, and returns its time in milliseconds.
fn next_frame(canvas: HTMLCanvasElement) -> F64 {
  loop {
    now = await Window.next_frame()
    if @gpu_state is :ready(_) {
      graphics.resize_to_display(canvas, most_pixels: 2_600_000)
      return now
    }

    await sleep(50ms)
  }
}
