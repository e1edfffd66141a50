// The keys that work while the photograph has the focus.
import ./meeting
import ./rules/course { Point, meter }

// How far an arrow key sends the listener, alone and with Shift.
const key_step = 15 * meter
const fine_key_step = meter

pub fn press(event: KeyEvent) {
  claim meeting.fire.calls.size <= if event.repeat { 0 } else { 1 }

  // These are the browser's own shortcuts, such as Back.
  if event.alt or event.ctrl or event.meta { return }

  if event.key != "Enter" {
    nudge(event)
  } else if not event.repeat and meeting.scene.nearest_cross() is some(cross) {
    meeting.fire(cross)
  }
}

fn nudge(event: KeyEvent) {
  (across, down) = match event.key {
    "ArrowLeft" => (-1, 0)
    "ArrowRight" => (1, 0)
    "ArrowUp" => (0, -1)
    "ArrowDown" => (0, 1)
    else => return
  }

  event.prevent_default()
  step = if event.shift { fine_key_step } else { key_step }
  goal = meeting.scene.listener.goal
  meeting.call_listener(Point.clamped(goal.x + across * step, goal.y + down * step))
}
