// The clearing around the listener's skate. A burst or the tip's mark fades out there, so that it
// can't hide a finish, and aim.stet goes by the same edge.
import ../rules/course { Point }
import ./camera
import ./plate { Area, Plate, length, mix, ramp }
import ./shapes { Spot }

const radius = 36.0
const soft_edge = 10.0

// Keeps what `paint` paints, apart from what's in the clearing.
pub fn paint_outside(finish_line: Point, edit plate: Plate, paint: fn(edit Plate)) {
  (skate_x, skate_y) = camera.project(finish_line)
  area = Area.around(skate_x, skate_y, radius, radius)
  var beneath = Deque<F64>()
  plate.shade(area, (_, _, tone) => {
    beneath.push_back(tone)
    tone
  })

  paint(edit plate)
  plate.shade(area, (x, y, tone) => {
    ice = beneath.pop_front() else panic("an area has the same dots each time")
    mix(ice, tone, ramp(length(x - skate_x, y - skate_y), radius - soft_edge, radius))
  })
}

// Whether `paint_outside` leaves more of the ice at this spot than of what's painted.
pub fn contains(finish_line: Point, spot: Spot) -> Bool {
  (skate_x, skate_y) = camera.project(finish_line)
  length(spot.0 - skate_x, spot.1 - skate_y) < radius - soft_edge / 2.0
}
