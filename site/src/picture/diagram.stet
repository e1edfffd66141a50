// The picture desk's marks on a finish photograph: a dotted line along each runner's way in.
import ../rules/judge { PhotoFinish }
import ./camera
import ./lettering
import ./plate { Plate, length, mix }
import ./shapes { Spot, Stroke }

const dash_spacing = 15.0

pub fn paint(edit plate: Plate, finish: PhotoFinish) {
  line = camera.project(finish.first.finish_line)
  starts = [finish.first, finish.second].map(run => camera.project(run.origin))
  for start in starts { paint_lane(edit plate, start, line) }

  ring = [Stroke([(0.0, 0.0)], 24.0), Stroke([(0.0, 0.0)], 11.0, tone: 0.0)]
  for start in starts { shapes.figure(edit plate, start, ring, 5.0) }
  paint_names(edit plate, finish)
}

// The dots stop short of the finish, so that they don't hide the winning wave.
fn paint_lane(edit plate: Plate, start: Spot, end: Spot) {
  dashes = length(end.0 - start.0, end.1 - start.1) / dash_spacing
  for dash in 1..dashes.to_int_clamped() {
    share = F64(dash) / dashes
    shapes.disc(edit plate, (mix(start.0, end.0, share), mix(start.1, end.1, share)), 3.8, 1.0)
  }
}

// The farther crack is named above its mark and the nearer one below, so the names can't collide.
fn paint_names(edit plate: Plate, finish: PhotoFinish) {
  runs = [finish.first, finish.second].sorted_by(run => run.origin.y)
  for (run, drop) in [(runs[0], -46.0), (runs[1], 22.0)] {
    (x, y) = camera.project(run.origin)
    lettering.paint_name(edit plate, run.runner, ((x - 42.0).clamp(10.0, 850.0), y + drop))
  }
}
