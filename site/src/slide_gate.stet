// Decides which of the browser's slides count. A browser slides a knob to a finger as it lands, and
// can go on sliding it while that finger scrolls the page. Such a finger is undecided until it's
// known to be a slide or a scroll.

// In pixels. A browser may still choose to scroll until a finger has gone this far.
const sideways_drag = 15.0

// A finger that goes farther than this up or down may be starting a slow scroll, and isn't at rest.
const wobble = 4.0

// Where a finger landed in the window, and the height that it's resting at.
type Finger { x: F64, y: F64, resting_y: F64 }

// What becomes of a slide.
type Mode =
  // It counts at once. There may be an undecided finger even so, if the mouse, a key or another
  // finger has taken over from it.
  | open
  // It's held back, in case it's from a finger that will scroll.
  | waiting
  // It's dropped, since the last undecided finger turned out to be scrolling.
  | shut

pub type SlideGate {
  mode: Mode = :open,
  // These go by the pointer's id.
  undecided: Map<Int, Finger> = Map(),
  held_back: Int? = none,
}
  // These are the only combinations.
  claim match @mode {
    :open => true
    :waiting => not @undecided.is_empty()
    :shut => @undecided.is_empty()
  }
  claim if @undecided.is_empty() { @held_back is none }

pub type Motion = still | creeping | sideways

pub fn SlideGate.new() -> SlideGate { SlideGate {} }

pub fn SlideGate.is_undecided(self, id: Int) -> Bool { @undecided.has(id) }

// Returns whether the slide counts now.
pub fn SlideGate.admit(edit self, to: Int) -> Bool {
  if @mode == :waiting { @held_back = to }
  @mode == :open
}

// The mouse and the keys act at once.
pub fn SlideGate.open(edit self) { @mode = :open }

pub fn SlideGate.land(edit self, id: Int, x: F64, y: F64) {
  @undecided[id] = Finger { x, y, resting_y: y }
  @mode = :waiting
}

// It's none unless the finger is undecided.
pub fn SlideGate.follow(edit self, id: Int, x: F64, y: F64) -> Motion? {
  finger = try @undecided.get(id)
  if (x - finger.x).abs() > max((y - finger.y).abs(), sideways_drag) { return :sideways }
  if (y - finger.resting_y).abs() <= wobble { return :still }
  @undecided[id] = Finger { ..finger, resting_y: y }
  :creeping
}

// The finger means to slide. Returns the slide that was held back, which counts after all.
pub fn SlideGate.accept(edit self, id: Int) -> Int? {
  _ = @undecided.swap_remove(id)
  @mode = :open
  @held_back.take()
}

// The browser has taken the finger for a scroll, or it has left the slider.
pub fn SlideGate.lose(edit self, id: Int) {
  if @undecided.swap_remove(id) is none { return }
  @held_back = none
  if @mode == :waiting and @undecided.is_empty() { @mode = :shut }
}

// A finger has left the screen. That's the only sign that its scroll is over.
pub fn SlideGate.end_touch(edit self) {
  @mode = if @undecided.is_empty() { :open } else { :waiting }
}
