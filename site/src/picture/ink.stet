// Turns a plate's tones into round black dots, in an image with four bytes to a pixel. Only the
// opacity is ever written, so the ink can be no color but black.
import ./plate { Plate, length }

// The size of an image in pixels, and how dark each of its dots is.
pub type Impression { pub readonly width: u16, pub readonly height: u16, levels: List<u8> }

const darkest_level = 48

pub fn Impression.new(plate: Plate, width: u16) -> Impression {
  height = u16((F64(width) * plate.height / plate.width).round().to_int_clamped())
  Impression { width, height, levels: plate.tones.map(level_of) }
}

fn level_of(tone: F64) -> u8 {
  u8((tone * F64(darkest_level) + 0.5).to_int_clamped(0, darkest_level))
}

spec fn has_same_colors(pixels: [u8], before: [u8]) -> Bool {
  pixels.size == before.size
    and every at in 0..pixels.size { at % 4 == 3 or pixels[at] == before[at] }
}

// The pixels hold the previous impression, or are blank if there's none. Most dots keep their size
// from frame to frame, and those aren't printed again.
pub fn Impression.print(self, plate: Plate, previous: Impression?, edit pixels: [u8]) {
  claim has_same_colors(pixels, old pixels)

  half_pitch = plate.pitch / 2.0

  // Sums of a binary fraction are exact, so neighbors agree on who owns the pixels between them.
  reach = (half_pitch * F64(@width) / plate.width * 4096.0).round() / 4096.0
  for row in 0..plate.rows {
    for column in 0..plate.columns {
      index = plate.index(column, row)
      if previous is some(printed) and printed.levels[index] == @levels[index] { continue }

      // The darkest dots touch, but leave a glint of paper between them.
      radius = 0.86 * reach * (F64(@levels[index]) / F64(darkest_level)).sqrt()
      (x, y) = (plate.dot_x(column, row) / half_pitch, plate.dot_y(row) / half_pitch)
      @print_dot(x * reach, y * reach, radius, reach, edit pixels)
    }
  }
}

// Each dot owns the diamond of pixels that are nearest to it, whose corners are `reach` away.
fn Impression.print_dot(self, x: F64, y: F64, radius: F64, reach: F64, edit pixels: [u8]) {
  blurred_radius = radius + min(radius, 0.5)
  for pixel_y in pixel_after(y - reach, @height)..pixel_after(y + reach, @height) {
    down = F64(pixel_y) + 0.5 - y
    half_width = reach - down.abs()
    for pixel_x in pixel_after(x - half_width, @width)..pixel_after(x + half_width, @width) {
      inked = blurred_radius - length(F64(pixel_x) + 0.5 - x, down)
      pixels[(Int(pixel_y) * @width + pixel_x) * 4 + 3] = u8((inked * 255.0).to_int_clamped(0, 255))
    }
  }
}

// The first pixel whose center isn't before this position.
fn pixel_after(position: F64, count: u16) -> u16 {
  u16((position - 0.5).ceil().to_int_clamped(0, count))
}
