// What a mouse, a finger or a pen does on the photograph. picture/aim.stet says what it lands on.
import ./double_click { follows_shot }
import ./meeting
import ./picture/aim { Grip }
import ./picture/camera
import ./rules/course { Point }
import ./rules/sun { Sun }

// What each pointer that's down is holding, so that one finger can have the sun and another the
// listener.
var grips = Map<Int, Grip>()

pub live is_holding = not @grips.is_empty()

pub fn press(event: PointerEvent) {
  claim meeting.fire.calls.size <= 1
  claim after aim.target_at returned :cross(pressed) { meeting.fire(cross: pressed) called }
  claim meeting.fire never called or meeting.call_listener never called

  // The rest of a double click on a cross neither moves anything nor takes hold of it.
  claim before meeting.call_listener(_) { follows_shot returned false }
  claim before meeting.take_tip() { follows_shot returned false }
  claim before meeting.push_sun(_) { follows_shot returned false }
  claim before meeting.hold_sun(_, _) { follows_shot returned false }

  if event.button != 0 { return }

  // What's in an old photograph has moved since, so there's nothing there to take hold of.
  if meeting.inquiry is not none {
    meeting.close_inquiry()
    return
  }

  // The rest of a double click may fire another cross, but does nothing else.
  (x, y) = place_in_picture(event)
  pixel = camera.width / event.width
  match aim.target_at(meeting.scene, meeting.desk, meeting.tips.marked()?.spot, x, y, pixel) {
    :cross(cross) => shoot(cross, event)
    :mark => if not follows_shot(event) { take_tip() }
    :grip(grip) => if not follows_shot(event) { grab(grip, event) }
  }
}

// This pointer takes hold of nothing, so its wobble can't send the listener.
fn shoot(cross: Point, event: PointerEvent) {
  double_click.note_shot(event)
  meeting.fire(cross)
}

// No pointer is left holding the listener, since its wobble would call the tip off.
fn take_tip() {
  @grips.retain((_, other) => other.handle != :listener)
  meeting.take_tip()
}

fn grab(grip: Grip, event: PointerEvent) {
  @grips.retain((_, other) => other.handle != grip.handle)
  @grips[event.id] = grip
  report_hold_on_sun()
  drag(event)
}

pub fn drag(event: PointerEvent) {
  grip = @grips.get(event.id) else return
  (x, y) = place_in_picture(event)
  point = camera.point_at(x + grip.offset_x, y + grip.offset_y)
  match grip.handle {
    :sun => meeting.push_sun(Sun.above(point.x))
    :listener => meeting.call_listener(point)
  }
}

pub fn let_go(event: PointerEvent) {
  _ = @grips.swap_remove(event.id)
  report_hold_on_sun()
}

fn report_hold_on_sun() {
  meeting.hold_sun(:in_the_sky, @grips.any((_, grip) => grip.handle == :sun))
}

fn place_in_picture(event: PointerEvent) -> (F64, F64) {
  (event.x * camera.width / event.width, event.y * camera.height / event.height)
}
