// The live photograph.
import browser
import ./meeting
import ./picture/photo { Photo }
import ./press { Press }

fn keep_printing(canvas: HTMLCanvasElement) {
  var picture = Photo(), printer = Press(canvas)
  loop {
    picture.expose(meeting.scene, meeting.desk)
    printer.print(picture.plate)
    _ = await Window.next_frame()
  }
}

pub view Photograph() {
  <canvas
    id="lake"
    style.width="960px"
    role="img"
    aria-label="The lake"
    on.mount={await keep_printing(element)}
  ></canvas>
}
