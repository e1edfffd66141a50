// Remembers the presses that have lately fired a cross. The cross has gone by the second press of a
// double click, which would otherwise land on the open ice or sky, and move something.
import ./picture/plate { length }

// A press that's this soon after a shot and this near to it, in real milliseconds and screen
// pixels, is the rest of a double click.
const longest_gap = 500.0
const reach = 16.0

type Shot { x: F64, y: F64, time: F64 }

var recent_shots = List<Shot>()

pub fn note_shot(event: PointerEvent) {
  @recent_shots.retain(shot => shot.is_recent(event))
  @recent_shots.push(Shot { x: event.client_x, y: event.client_y, time: event.time_stamp })
}

pub fn follows_shot(event: PointerEvent) -> Bool {
  @recent_shots.any(shot => {
    shot.is_recent(event) and length(event.client_x - shot.x, event.client_y - shot.y) <= reach
  })
}

fn Shot.is_recent(self, event: PointerEvent) -> Bool { event.time_stamp - @time <= longest_gap }
