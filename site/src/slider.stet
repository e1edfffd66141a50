// A slider that a finger can scroll the page from. The browser's own jumps to a finger as it lands,
// so this one holds that back until the finger drags sideways, lifts or rests.
import browser
import ./slide_gate { SlideGate }

const resting_time = 300ms

// `on.grab` and `on.release` are given the pointer's id.
pub view Slider(
  setting: Int,
  children: view(),
  on.slide: Int,
  on.grab: Int,
  on.release: Int,
  ...input,
) {
  var knob: HTMLInputElement? = none
  var gate = SlideGate()

  // Stet doesn't move a knob while there's a finger on it.
  task keep_knob_true {
    restart on setting

    if @knob is some(knob) { knob.value = "{setting}" }
  }

  fn slide(to: Int) {
    if @gate.admit(to) { on.slide(to) }
  }

  fn land(event: PointerEvent) {
    // A pen scrolls as a finger does.
    if event.touch or event.pen {
      @gate.land(event.id, event.client_x, event.client_y)
      await_rest(event.id)
    } else {
      @gate.open()
      on.grab(event.id)
    }
  }

  action await_rest(id: Int) {
    restart if running for id

    await sleep(resting_time)
    take_hold(id)
  }

  fn follow(event: PointerEvent) {
    match @gate.follow(event.id, event.client_x, event.client_y) {
      some(:sideways) => take_hold(event.id)
      some(:creeping) => await_rest(event.id)
      some(:still) | none => {}
    }
  }

  fn take_hold(id: Int) {
    if not @gate.is_undecided(id) { return }
    held_back = @gate.accept(id)
    on.grab(id)
    if held_back is some(to) { on.slide(to) }
  }

  fn lift(id: Int) {
    take_hold(id)
    on.release(id)
  }

  fn lose(id: Int) {
    @gate.lose(id)
    on.release(id)
  }

  // An element that hears both a press and a move captures the pointer, so the label hears the
  // move.
  <label
    on.pointermove={follow(event)}
    on.touchend={@gate.end_touch()}
    on.touchcancel={@gate.end_touch()}
    on.keydown={@gate.open()}
  >
    <span>children()</span>
    <input
      type="range"
      value={setting}
      on.mount={@knob = element}
      on.input={slide(value)}
      on.pointerdown={land(event)}
      on.pointerup={lift(event.id)}
      on.pointercancel={lose(event.id)}
      on.pointerleave={lose(event.id)}
      ...
    />
  </label>
}
