// The live photograph, the dragging of the sun and the listener in it, and the firing of its
// crosses.
import browser
import ./caption { Caption }
import ./keys
import ./meeting
import ./picture/aim { Grip }
import ./picture/camera
import ./picture/photo { Photo }
import ./picture/plate { length }
import ./printer { Printer }
import ./rules/course { Point }
import ./rules/ice { Thickness }
import ./rules/sun { Sun }

// What each pointer that's down is holding, so that one finger can have the sun and another the
// listener.
var grips = Map<Int, Grip>()

// A press that's this soon after a shot and this near to it, in real milliseconds and screen
// pixels, is the rest of a double click.
const double_click_time = 500.0
const double_click_reach = 16.0

// The presses that have lately fired a cross.
type Shot { x: F64, y: F64, time: F64 }
var recent_shots = List<Shot>()

// The picture stays the same until one of these changes.
type Subject {
  time: Int,
  sun: Sun,
  thickness: Thickness,
  goal: Point,
  crack_count: Int,
  tipped: Point?,
  story_on_show: Int?,
}

fn current_subject() -> Subject {
  Subject {
    time: meeting.scene.time,
    sun: meeting.scene.sun,
    thickness: meeting.scene.thickness,
    goal: meeting.scene.listener.goal,
    crack_count: meeting.scene.cracks.size,
    tipped: meeting.tips.marked()?.spot,
    story_on_show: meeting.inquiry?.story.number,
  }
}

fn keep_printing(canvas: HTMLCanvasElement) {
  var picture = Photo(), printer = Printer(canvas)
  var exposed: Subject? = none
  loop {
    // While the race is held, there's usually nothing new to expose.
    subject = current_subject()
    if subject != exposed {
      match meeting.inquiry {
        some(evidence) => picture.expose_finish(evidence)
        none => picture.expose(meeting.scene, meeting.desk, tipped: subject.tipped)
      }

      exposed = subject
    }

    printer.print(picture.plate)
    await printer.stand_by(() => _ = await Window.next_frame())
  }
}

fn place_in_picture(event: PointerEvent) -> (F64, F64) {
  (event.x * camera.width / event.width, event.y * camera.height / event.height)
}

fn grab(event: PointerEvent) {
  claim meeting.fire.calls.size <= 1
  claim after aim.target_at returned :cross(pressed) { meeting.fire(cross: pressed) called }
  claim meeting.fire never called or meeting.call_listener never called

  // The rest of a double click on a cross neither moves anything nor takes hold of it.
  claim before meeting.call_listener(_) { follows_shot returned false }
  claim before meeting.take_tip() { follows_shot returned false }
  claim before meeting.push_sun(_) { follows_shot returned false }
  claim before meeting.hold_sun(_, _) { follows_shot returned false }

  if event.button != 0 { return }

  // What's in an old photograph has moved since, so there's nothing there to take hold of.
  if meeting.inquiry is not none {
    meeting.close_inquiry()
    return
  }

  (x, y) = place_in_picture(event)
  pixel = camera.width / event.width
  match aim.target_at(meeting.scene, meeting.desk, meeting.tips.marked()?.spot, x, y, pixel) {
    // This pointer takes hold of nothing, so its wobble can't send the listener.
    :cross(cross) => {
      @recent_shots.retain(shot => shot.is_recent(event))
      @recent_shots.push(Shot { x: event.client_x, y: event.client_y, time: event.time_stamp })
      meeting.fire(cross)
    }
    _ if follows_shot(event) => {}
    :mark => {
      // No pointer is left holding the listener, since its wobble would call the tip off.
      @grips.retain((_, other) => other.handle != :listener)
      meeting.take_tip()
    }
    :grip(grip) => {
      @grips.retain((_, other) => other.handle != grip.handle)
      @grips[event.id] = grip
      report_hold_on_sun()
      drag(event)
    }
  }
}

fn Shot.is_recent(self, event: PointerEvent) -> Bool {
  event.time_stamp - @time <= double_click_time
}

fn follows_shot(event: PointerEvent) -> Bool {
  @recent_shots.any(shot => {
    shot.is_recent(event)
      and length(event.client_x - shot.x, event.client_y - shot.y) <= double_click_reach
  })
}

fn drag(event: PointerEvent) {
  grip = @grips.get(event.id) else return
  (x, y) = place_in_picture(event)
  point = camera.point_at(x + grip.offset_x, y + grip.offset_y)
  match grip.handle {
    :sun => meeting.push_sun(Sun.above(point.x))
    :listener => meeting.call_listener(point)
  }
}

fn let_go(event: PointerEvent) {
  _ = @grips.swap_remove(event.id)
  report_hold_on_sun()
}

fn report_hold_on_sun() {
  meeting.hold_sun(:in_the_sky, @grips.any((_, grip) => grip.handle == :sun))
}

pub view Photograph() {
  <figure class="photograph">
    <canvas
      id="lake"
      class.held={not @grips.is_empty()}
      tabindex="0"
      role="application"
      aria-label="The frozen lake. The arrow keys move the listener, and Enter fires the nearest cross."
      on.mount={await keep_printing(element)}
      on.pointerdown={grab(event)}
      on.pointermove={drag(event)}
      on.pointerup={let_go(event)}
      on.pointercancel={let_go(event)}
      on.keydown={keys.press(event)}
    ></canvas>
    <Caption/>
  </figure>
}
