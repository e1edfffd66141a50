// Prints plates on a canvas. Nothing else on the page draws, so every picture is made of dots.
import browser
import runs
import ./picture/ink { Impression }
import ./picture/plate { Plate }

const most_pixels_across = 2000

pub type Printer { pen: CanvasRenderingContext2D, image: ImageData, printed: Impression? = none }

pub fn Printer.new(canvas: HTMLCanvasElement) -> Printer {
  pen = canvas.get_context("2d") else panic("a canvas has a 2D context")
  Printer { pen, image: pen.create_image_data(1, 1) }
}

pub fn Printer.print(edit self, plate: Plate) {
  impression = Impression(plate, pixels_across(@pen.canvas, plate))
  if impression == @printed { return }
  if impression.width != @image.width { @load_paper(impression.width, impression.height) }
  previous = @printed.take()
  @image.data.update((edit pixels) => impression.print(plate, previous, edit pixels))
  @pen.put_image_data(@image, 0, 0)
  @printed = impression
}

// Waits for the next job. A browser wipes a canvas when it resets its graphics, and if that happens
// meanwhile, this puts the picture back.
pub fn Printer.stand_by(self, next_job: concurrent fn()) {
  (pen, image) = (@pen, @image)
  await runs.race(next_job, () => {
    loop {
      _ = await pen.canvas.next_contextrestored()
      pen.put_image_data(image, 0, 0)
    }
  })
}

fn Printer.load_paper(edit self, width: Int, height: Int) {
  @pen.canvas.width = width
  @pen.canvas.height = height
  @image = @pen.create_image_data(width, height)
  @printed = none
}

// A canvas has the screen's own pixels, since stretching a halftone gives it moiré. But a dot needs
// a few pixels to be round, so a very small picture is left for the browser to shrink.
fn pixels_across(canvas: HTMLCanvasElement, plate: Plate) -> u16 {
  on_screen = F64(canvas.client_width) * window.device_pixel_ratio
  u16(on_screen.round().to_int_clamped(3 * Int(plate.columns), most_pixels_across))
}
