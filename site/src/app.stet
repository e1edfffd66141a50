import browser
import ./picture/camera
import ./picture/light
import ./press { Press }
import ./rules/sun { Sun }

fn print_sunrise(canvas: HTMLCanvasElement) {
  var plate = camera.blank_plate()
  light.paint_sky(edit plate, Sun.at_minute(9 * 60))
  light.paint_ice(edit plate, Sun.at_minute(9 * 60))
  var press = Press(canvas)
  press.print(plate)
}

view Page() {
  <main>
    <h1>"Photo Finish on Ice"</h1>
    <canvas
      style.width="960px"
      role="img"
      aria-label="The lake"
      on.mount={print_sunrise(element)}
    ></canvas>
  </main>
}
