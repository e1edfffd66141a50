// The tipster's mark: a heavy ring around the word TIP. Unlike a wave, it isn't foreshortened.
import ../rules/course { Point }
import ./camera
import ./lettering
import ./plate { Plate }
import ./shapes

// This takes in the white rim that lifts it off the waves.
pub const radius = 56.0

pub fn paint(edit plate: Plate, spot: Point) {
  (x, y) = camera.project(spot)
  shapes.disc(edit plate, (x, y), radius, 0.0)
  shapes.hoop(edit plate, (x, y), 43.0, 1.0, 12.0, 1.0)
  lettering.paint_tip(edit plate, (x, y))
}
