// What the picture desk adds to a finish photograph: a pin in each runner's crack, with its name,
// and a dotted line along its way in.
import ../rules/ice { Runner }
import ../rules/judge { PhotoFinish }
import ./camera
import ./lettering
import ./plate { Area, Plate, length, mix }
import ./shapes { Spot, Stroke }
import ./skater

const dash_spacing = 15.0
const pin_radius = 12.0

// The room that a name needs around its letters, for their weight and their white outline.
const name_border = 10.0

pub fn paint(edit plate: Plate, finish: PhotoFinish) {
  line = camera.project(finish.first.finish_line)
  starts = [finish.first, finish.second].map(run => camera.project(run.origin))
  for start in starts { paint_lane(edit plate, start, line) }

  ring = [Stroke([(0.0, 0.0)], 2.0 * pin_radius), Stroke([(0.0, 0.0)], 11.0, tone: 0.0)]
  for start in starts {
    // A listener can skate so near to a crack that its pin would cover the winning wave.
    if length(start.0 - line.0, start.1 - line.1) < 2.0 * pin_radius { continue }
    shapes.figure(edit plate, start, ring, 5.0)
  }

  paint_names(edit plate, finish)
}

// The dots stop short of the finish, so that they don't hide the winning wave.
fn paint_lane(edit plate: Plate, start: Spot, end: Spot) {
  dashes = length(end.0 - start.0, end.1 - start.1) / dash_spacing
  for dash in 1..dashes.to_int_clamped() {
    share = F64(dash) / dashes
    shapes.disc(edit plate, (mix(start.0, end.0, share), mix(start.1, end.1, share)), 3.8, 1.0)
  }
}

// The farther crack is named above its pin and the nearer one below, if there's room. A name
// mustn't hide the finish, which is what the photograph is for.
fn paint_names(edit plate: Plate, finish: PhotoFinish) {
  runs = [finish.first, finish.second].sorted_by(run => run.origin.y)
  pins = runs.map(run => camera.project(run.origin))
  (x, y) = camera.project(finish.first.finish_line)
  var taken = pins.map(pin => Area.around(pin.0, pin.1, pin_radius, pin_radius))
  taken.push(Area { left: x - 36.0, top: y - skater.height, right: x + 36.0, bottom: y + 24.0 })
  for index, side in [-1.0, 1.0] {
    runner = runs[index].runner
    choices = places_for_name(runner, pins[index], side)
    place =
      choices.first_where(choice => not taken.any(area => area.overlaps(choice))) else choices[0]
    lettering.paint_name(edit plate, runner, (place.left + name_border, place.top + name_border))
    taken.push(place)
  }
}

// The nearest to the pin come first. `side` is -1 to try above it first, or 1 for below.
fn places_for_name(runner: Runner, pin: Spot, side: F64) -> List<Area> {
  (reach_x, reach_y) =
    (lettering.width(runner) / 2.0 + name_border, lettering.height / 2.0 + name_border)
  var places = List<Area>()
  for step in 0..6 {
    gap = pin_radius + 0.1 + 20.0 * F64(step)
    for (across, down) in [(0.0, side), (1.0, 0.0), (-1.0, 0.0), (0.0, -side)] {
      x = (pin.0 + across * (gap + reach_x)).clamp(reach_x, camera.width - reach_x)
      y = min(pin.1 + down * (gap + reach_y), camera.height - reach_y)
      places.push(Area.around(x, y, reach_x, reach_y))
    }
  }

  places
}
