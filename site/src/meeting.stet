// The state of the page's race meeting.
import ./loudspeaker
import ./rules/course { Point }
import ./rules/coverage { Coverage }
import ./rules/darkroom { Evidence }
import ./rules/ice { Thickness }
import ./rules/judge { Arrival }
import ./rules/lake { Lake }
import ./rules/results { Story }
import ./rules/sun { Sun }

// A hidden tab gets no frames, so a long gap counts as a short one. No race is run unseen.
const longest_frame = 100.0

pub table Pace | label: Str | rate: F64 {
  full         | "Live"     | 1.0
  slow         | "Slow"     | 0.25
  paused       | "Pause"    | 0.0
}

var paper = Coverage(Lake.at_sunrise())
pub live scene = @paper.scene
pub live desk = @paper.desk
pub live tips = @paper.tips

pub var pace: Pace = if Window.matches_media("(prefers-reduced-motion: reduce)") {
  :paused
} else {
  :full
}

// The finish photograph that's on show. The race is held meanwhile, and changing anything about
// the race puts the photograph away.
pub var inquiry: Evidence? = none

pub fn open_inquiry(story: Story) { @inquiry = @paper.evidence(story) }

pub fn close_inquiry() { @inquiry = none }

pub fn set_pace(to: Pace) {
  close_inquiry()
  @pace = to
}

pub fn set_thickness(to: Thickness) {
  close_inquiry()
  @paper.set_thickness(to)
}

pub fn push_sun(to: Sun) {
  close_inquiry()
  @paper.push_sun(to)
}

pub type Hold = in_the_sky | on_the_slider(pointer: Int) | by_space_bar

// The sun waits until the last of these is let go.
var holds_on_sun = Set<Hold>()

pub fn hold_sun(hold: Hold, is_held: Bool) {
  if is_held { _ = @holds_on_sun.add(hold) } else { _ = @holds_on_sun.swap_remove(hold) }
  @paper.hold_sun(not @holds_on_sun.is_empty())
}

pub fn call_listener(goal: Point) {
  close_inquiry()
  @paper.call_listener(goal)
}

pub fn fire(cross: Point) {
  claim Coverage.fire_by_hand.calls.size == if old @inquiry is none { 1 } else { 0 }
  claim before Coverage.fire_by_hand(_, place) { place == cross }

  if @inquiry is none { @paper.fire_by_hand(cross) }
}

pub live can_take_tip = @inquiry is none and @tips.offer() is not none

pub fn take_tip() {
  if @can_take_tip { @paper.take_tip() }
}

pub fn switch_tips(is_on: Bool) { @paper.switch_tips(is_on) }

task race {
  run while @inquiry is none and @pace != :paused

  var last_frame = await Window.next_frame(), unspent = 0.0
  loop {
    now = await Window.next_frame()
    unspent += min(now - last_frame, longest_frame) * @pace.rate
    last_frame = now
    while unspent >= 1.0 {
      tick()
      unspent -= 1.0
    }
  }
}

fn tick() {
  claim any Coverage.tick returned heard { sound(arrivals: heard) called }
  claim sound.calls.size == 1
  claim never uses loudspeaker.play except [sound]

  sound(@paper.tick())
}

fn sound(arrivals: List<Arrival>) {
  // Each goes to the loudspeaker once, even if several come in one millisecond.
  claim loudspeaker.play.calls.size == arrivals.size
  claim every heard in arrivals { loudspeaker.play(arrival: heard) called }

  for arrival in arrivals { loudspeaker.play(arrival) }
}
