// The live photograph, which is printed afresh whenever the race has changed.
import browser
import ./caption { Caption }
import ./keys
import ./meeting
import ./picture/photo { Photo }
import ./pointers
import ./printer { Printer }
import ./rules/course { Point }
import ./rules/ice { Thickness }
import ./rules/sun { Sun }

// The picture stays the same until one of these changes.
type Subject {
  time: Int,
  sun: Sun,
  thickness: Thickness,
  goal: Point,
  crack_count: Int,
  tipped: Point?,
  story_on_show: Int?,
}

fn current_subject() -> Subject {
  Subject {
    time: meeting.scene.time,
    sun: meeting.scene.sun,
    thickness: meeting.scene.thickness,
    goal: meeting.scene.listener.goal,
    crack_count: meeting.scene.cracks.size,
    tipped: meeting.tips.marked()?.spot,
    story_on_show: meeting.inquiry?.story.number,
  }
}

fn keep_printing(canvas: HTMLCanvasElement) {
  var picture = Photo(), printer = Printer(canvas)
  var exposed: Subject? = none
  loop {
    // While the race is held, there's usually nothing new to expose.
    subject = current_subject()
    if subject != exposed {
      match meeting.inquiry {
        some(evidence) => picture.expose_finish(evidence)
        none => picture.expose(meeting.scene, meeting.desk, tipped: subject.tipped)
      }

      exposed = subject
    }

    printer.print(picture.plate)
    await printer.stand_by(() => _ = await Window.next_frame())
  }
}

pub view Photograph() {
  <figure class="photograph">
    <canvas
      id="lake"
      class.held={pointers.is_holding}
      tabindex="0"
      role="application"
      aria-label="The frozen lake. The arrow keys move the listener, and Enter fires the nearest cross."
      on.mount={await keep_printing(element)}
      on.pointerdown={pointers.press(event)}
      on.pointermove={pointers.drag(event)}
      on.pointerup={pointers.let_go(event)}
      on.pointercancel={pointers.let_go(event)}
      on.keydown={keys.press(event)}
    ></canvas>
    <Caption/>
  </figure>
}
