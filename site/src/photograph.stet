// The live photograph, the dragging of the sun and the listener in it, and the firing of its
// crosses.
import browser
import ./gazetteer
import ./meeting
import ./picture/aim { Grip }
import ./picture/camera
import ./picture/photo { Photo }
import ./picture/plate { length }
import ./printer { Printer }
import ./rules/course { Point, meter }
import ./rules/ice { Thickness }
import ./rules/sun { Sun }
import ./sportswriting

// How far an arrow key sends the listener, alone and with Shift.
const key_step = 15 * meter
const fine_key_step = meter

// What each pointer that's down is holding, so that one finger can have the sun and another the
// listener.
var grips = Map<Int, Grip>()

// A press that's this soon after a shot and this near to it, in real milliseconds and screen
// pixels, is the rest of a double click.
const double_click_time = 500.0
const double_click_reach = 16.0

// The presses that have lately fired a cross.
type Shot { x: F64, y: F64, time: F64 }
var recent_shots = List<Shot>()

// The picture stays the same until one of these changes.
type Subject {
  time: Int,
  sun: Sun,
  thickness: Thickness,
  goal: Point,
  crack_count: Int,
  tipped: Point?,
  story_on_show: Int?,
}

fn current_subject() -> Subject {
  Subject {
    time: meeting.scene.time,
    sun: meeting.scene.sun,
    thickness: meeting.scene.thickness,
    goal: meeting.scene.listener.goal,
    crack_count: meeting.scene.cracks.size,
    tipped: meeting.tips.marked()?.spot,
    story_on_show: meeting.inquiry?.story.number,
  }
}

fn keep_printing(canvas: HTMLCanvasElement) {
  var picture = Photo(), printer = Printer(canvas)
  var exposed: Subject? = none
  loop {
    // While the race is held, there's usually nothing new to expose.
    subject = current_subject()
    if subject != exposed {
      match meeting.inquiry {
        some(evidence) => picture.expose_finish(evidence)
        none => picture.expose(meeting.scene, meeting.desk, tipped: subject.tipped)
      }

      exposed = subject
    }

    printer.print(picture.plate)
    await printer.stand_by(() => _ = await Window.next_frame())
  }
}

fn place_in_picture(event: PointerEvent) -> (F64, F64) {
  (event.x * camera.width / event.width, event.y * camera.height / event.height)
}

fn grab(event: PointerEvent) {
  claim meeting.fire.calls.size <= 1
  claim after aim.target_at returned :cross(pressed) { meeting.fire(cross: pressed) called }
  claim meeting.fire never called or meeting.call_listener never called

  // The rest of a double click on a cross neither moves anything nor takes hold of it.
  claim before meeting.call_listener(_) { follows_shot returned false }
  claim before meeting.take_tip() { follows_shot returned false }
  claim before meeting.push_sun(_) { follows_shot returned false }
  claim before meeting.hold_sun(_, _) { follows_shot returned false }

  if event.button != 0 { return }

  // What's in an old photograph has moved since, so there's nothing there to take hold of.
  if meeting.inquiry is not none {
    meeting.close_inquiry()
    return
  }

  (x, y) = place_in_picture(event)
  pixel = camera.width / event.width
  match aim.target_at(meeting.scene, meeting.desk, meeting.tips.marked()?.spot, x, y, pixel) {
    // This pointer takes hold of nothing, so its wobble can't send the listener.
    :cross(cross) => {
      @recent_shots.retain(shot => shot.is_recent(event))
      @recent_shots.push(Shot { x: event.client_x, y: event.client_y, time: event.time_stamp })
      meeting.fire(cross)
    }
    _ if follows_shot(event) => {}
    :mark => {
      // No pointer is left holding the listener, since its wobble would call the tip off.
      @grips.retain((_, other) => other.handle != :listener)
      meeting.take_tip()
    }
    :grip(grip) => {
      @grips.retain((_, other) => other.handle != grip.handle)
      @grips[event.id] = grip
      report_hold_on_sun()
      drag(event)
    }
  }
}

fn Shot.is_recent(self, event: PointerEvent) -> Bool {
  event.time_stamp - @time <= double_click_time
}

fn follows_shot(event: PointerEvent) -> Bool {
  @recent_shots.any(shot => {
    shot.is_recent(event)
      and length(event.client_x - shot.x, event.client_y - shot.y) <= double_click_reach
  })
}

fn drag(event: PointerEvent) {
  grip = @grips.get(event.id) else return
  (x, y) = place_in_picture(event)
  point = camera.point_at(x + grip.offset_x, y + grip.offset_y)
  match grip.handle {
    :sun => meeting.push_sun(Sun.above(point.x))
    :listener => meeting.call_listener(point)
  }
}

fn let_go(event: PointerEvent) {
  _ = @grips.swap_remove(event.id)
  report_hold_on_sun()
}

fn report_hold_on_sun() {
  meeting.hold_sun(:in_the_sky, @grips.any((_, grip) => grip.handle == :sun))
}

fn press_key(event: KeyEvent) {
  claim meeting.fire.calls.size <= if event.repeat { 0 } else { 1 }

  // These are the browser's own shortcuts, such as Back.
  if event.alt or event.ctrl or event.meta { return }

  if event.key != "Enter" {
    nudge(event)
  } else if not event.repeat and meeting.scene.nearest_cross() is some(cross) {
    meeting.fire(cross)
  }
}

fn nudge(event: KeyEvent) {
  (across, down) = match event.key {
    "ArrowLeft" => (-1, 0)
    "ArrowRight" => (1, 0)
    "ArrowUp" => (0, -1)
    "ArrowDown" => (0, 1)
    else => return
  }

  event.prevent_default()
  step = if event.shift { fine_key_step } else { key_step }
  goal = meeting.scene.listener.goal
  meeting.call_listener(Point.clamped(goal.x + across * step, goal.y + down * step))
}

pub view Photograph() {
  <figure class="photograph">
    <canvas
      id="lake"
      class.held={not @grips.is_empty()}
      tabindex="0"
      role="application"
      aria-label="The frozen lake. The arrow keys move the listener, and Enter fires the nearest cross."
      on.mount={await keep_printing(element)}
      on.pointerdown={grab(event)}
      on.pointermove={drag(event)}
      on.pointerup={let_go(event)}
      on.pointercancel={let_go(event)}
      on.keydown={press_key(event)}
    ></canvas>
    <Caption/>
  </figure>
}

view Caption() {
  live is_inquiry = meeting.inquiry is not none
  live is_paused = meeting.pace == :paused

  <figcaption>
    if meeting.inquiry?.story is some(story) {
      <strong>"Photo finish No. {story.number}: {sportswriting.verdict(story.finish)}"</strong>
    } else {
      place = gazetteer.place(meeting.scene.listener.at)
      <strong>"{place}, {gazetteer.clock(meeting.scene.sun.minute())}"</strong>
    }
    <p class.shown={@is_inquiry}>
      "The two rivals alone, at the instant that the first touched the listener’s skate. "
      <b>"Press the picture"</b>
      " to go back to the race."
    </p>
    <p class.shown={not @is_inquiry and @is_paused}>
      <b>"Paused."</b>
      " Mark a spot on the ice, and the listener will skate there when you choose Live or Slow."
    </p>
    <p class.shown={not @is_inquiry and not @is_paused}>
      "Fine pings and fat booms race from every crack. "
      <b>"Drag the listener"</b>
      " to move the finish line, and "
      <b>"push the sun"</b>
      " to start more races."
    </p>
  </figcaption>
}
