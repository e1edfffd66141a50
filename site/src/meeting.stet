// The state of the page's race meeting.
import ./rules/course { Point }
import ./rules/ice { Thickness }
import ./rules/lake { Lake }
import ./rules/results { Results }
import ./rules/sun { Sun }

// A hidden tab gets no frames, so a long gap counts as a short one. No race is run unseen.
const longest_frame = 100.0

pub table Pace | label: Str | rate: F64 {
  full         | "Live"     | 1.0
  slow         | "Slow"     | 0.25
  paused       | "Pause"    | 0.0
}

pub var scene = Lake.at_sunrise()
pub var desk = Results()

pub var pace: Pace = if Window.matches_media("(prefers-reduced-motion: reduce)") {
  :paused
} else {
  :full
}

pub fn set_pace(to: Pace) { @pace = to }

pub fn set_thickness(to: Thickness) { @scene.thickness = to }

pub fn push_sun(to: Sun) { @scene.sun = to }

pub fn hold_sun(is_held: Bool) { @scene.is_sun_held = is_held }

pub fn call_listener(goal: Point) { @scene.call_listener(goal) }

task race {
  var last_frame = await Window.next_frame(), unspent = 0.0
  loop {
    now = await Window.next_frame()
    unspent += min(now - last_frame, longest_frame) * @pace.rate
    last_frame = now
    while unspent >= 1.0 {
      for arrival in @scene.tick() { @desk.record(arrival, @scene.sun.minute()) }
      unspent -= 1.0
    }
  }
}
