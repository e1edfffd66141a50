// A slider that a finger can scroll the page from. The browser's own jumps to a finger as it lands,
// so this one holds that back until the finger drags sideways, lifts or rests.
import browser

const resting_time = 300ms

// In pixels. A browser may still choose to scroll until a finger has gone this far.
const sideways_drag = 15.0

// A finger that goes farther than this up or down may be starting a slow scroll, and isn't at rest.
const wobble = 4.0

// Where a finger landed in the window, and the height that it's resting at.
type Finger { x: F64, y: F64, resting_y: F64 }

// `on.grab` and `on.release` are given the pointer's id.
pub view Slider(
  setting: Int,
  children: view(),
  on.slide: Int,
  on.grab: Int,
  on.release: Int,
  ...input,
) {
  var knob: HTMLInputElement? = none
  var undecided = Map<Int, Finger>()

  // The browser can go on sliding while it scrolls, so this lasts until such a finger lifts.
  var is_holding_back = false
  var held_back: Int? = none

  // Stet doesn't move a knob while there's a finger on it.
  task keep_knob_true {
    restart on setting

    if @knob is some(knob) { knob.value = "{setting}" }
  }

  fn slide(to: Int) {
    if not @is_holding_back { on.slide(to) } else if not @undecided.is_empty() { @held_back = to }
  }

  fn land(event: PointerEvent) {
    // A pen scrolls as a finger does.
    @is_holding_back = event.touch or event.pen
    if @is_holding_back {
      @undecided[event.id] = Finger {
        x: event.client_x,
        y: event.client_y,
        resting_y: event.client_y,
      }

      await_rest(event.id)
    } else {
      on.grab(event.id)
    }
  }

  action await_rest(id: Int) {
    restart if running for id

    await sleep(resting_time)
    take_hold(id)
  }

  fn follow(event: PointerEvent) {
    finger = @undecided.get(event.id) else return
    (across, down) = ((event.client_x - finger.x).abs(), (event.client_y - finger.y).abs())
    if across > max(down, sideways_drag) {
      take_hold(event.id)
    } else if (event.client_y - finger.resting_y).abs() > wobble {
      @undecided[event.id] = Finger { ..finger, resting_y: event.client_y }
      await_rest(event.id)
    }
  }

  fn take_hold(id: Int) {
    if @undecided.swap_remove(id) is none { return }
    @is_holding_back = false
    on.grab(id)
    if @held_back.take() is some(to) { on.slide(to) }
  }

  fn lift(id: Int) {
    take_hold(id)
    on.release(id)
  }

  fn lose(id: Int) {
    if @undecided.swap_remove(id) is not none { @held_back = none }
    on.release(id)
  }

  // An element that hears both a press and a move captures the pointer, so the label hears the
  // move.
  <label
    on.pointermove={follow(event)}
    on.touchend={@is_holding_back = not @undecided.is_empty()}
    on.touchcancel={@is_holding_back = not @undecided.is_empty()}
    on.keydown={@is_holding_back = false}
  >
    <span>children()</span>
    <input
      type="range"
      value={setting}
      on.mount={@knob = element}
      on.input={slide(value)}
      on.pointerdown={land(event)}
      on.pointerup={lift(event.id)}
      on.pointercancel={lose(event.id)}
      on.pointerleave={lose(event.id)}
      ...
    />
  </label>
}
