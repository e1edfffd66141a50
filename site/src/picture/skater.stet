// The listener in the bobble hat, who calls each wave as it arrives.
import ../rules/ice { Runner }
import ../rules/listener { Listener }
import ../rules/results { Results }
import ./camera
import ./lettering
import ./plate { Plate }
import ./shapes { Spot, Stroke }

pub const height = 118.0
const white_rim = 4.5

// How many milliseconds the listener takes to get over a wave.
const reaction_time = 450

pub fn paint(edit plate: Plate, listener: Listener, results: Results, time: Int) {
  boots = camera.project(listener.at)
  goal = camera.project(listener.goal)
  if goal != boots {
    shapes.hoop(edit plate, goal, 12.0, camera.foreshortening, 5.0, 1.0)
  }

  shapes.figure(edit plate, boots, pose(listener, results, time), white_rim)

  // The calls slide along to stay in the picture, and then rise to clear the hat.
  middle = boots.0.clamp(104.0, camera.width - 136.0)
  top = boots.1 - height - 4.0 - min(2.0 * (middle - boots.0).abs(), 34.0)
  if startle(results, :ping, time) > 0.0 {
    lettering.paint_name(edit plate, :ping, (middle - 94.0, top))
  }

  if startle(results, :boom, time) > 0.0 {
    lettering.paint_name(edit plate, :boom, (middle + 28.0, top))
  }
}

// Whether the listener is drawn at this spot. Their calls and their goal's hoop don't count.
pub fn covers(listener: Listener, results: Results, time: Int, spot: Spot) -> Bool {
  boots = camera.project(listener.at)

  // A gap between limbs doesn't show unless it's wider than a dot.
  rim = white_rim + camera.pitch / 3.0
  shapes.figure_covers(pose(listener, results, time), rim, (spot.0 - boots.0, spot.1 - boots.1))
}

fn pose(listener: Listener, results: Results, time: Int) -> List<Stroke> {
  (boots, goal) = (camera.project(listener.at), camera.project(listener.goal))
  (ping, boom) = (startle(results, :ping, time), startle(results, :boom, time))
  lean = ((goal.0 - boots.0) / 5.0).clamp(-12.0, 12.0) + 6.0 * boom * (12.0 * boom).sin()
  body(lean, F64(time)) + head(lean, 9.0 * ping)
}

// Jumps to 1 as a wave arrives, and dies away to 0.
fn startle(results: Results, runner: Runner, time: Int) -> F64 {
  arrival = results.latest(runner) else return 0.0
  max(1.0 - F64(time - arrival.time) / F64(reaction_time), 0.0)
}

// The listener balances on the point of one skate, so it's plain just where the finish line is.
// One hand is cupped to an ear, and the scarf flutters.
fn body(lean: F64, time: F64) -> List<Stroke> {
  hips = lean / 2.0
  scarf_end = (lean - 33.0, -58.0 + 3.0 * (time / 170.0).sin())
  [
    Stroke([(0.0, -4.0), (hips, -16.0)], 6.0),
    Stroke([(hips, -16.0), (hips + 2.0, -28.0)], 9.0),
    Stroke([(hips - 4.0, -28.0), (hips - 14.0, -20.0), (hips - 26.0, -25.0)], 8.0),
    Stroke([(hips, -34.0), (lean, -43.0)], 22.0),
    Stroke([(lean - 9.0, -46.0), (lean - 26.0, -40.0)], 7.0),
    Stroke([(lean + 9.0, -44.0), (lean + 27.0, -49.0), (lean + 22.0, -67.0)], 7.0),
    Stroke([(lean + 6.0, -52.0), (lean - 18.0, -53.0), scarf_end], 6.0, tone: 0.7),
  ]
}

// A ping makes the bobble jump.
fn head(x: F64, jump: F64) -> List<Stroke> {
  [
    Stroke([(x, -81.0)], 31.0),
    Stroke([(x, -67.0)], 31.0),
    Stroke([(x, -67.0)], 24.0, tone: 0.0),
    Stroke([(x - 6.0, -67.0)], 5.5),
    Stroke([(x + 6.0, -67.0)], 5.5),
    Stroke([(x - 15.0, -78.0), (x + 15.0, -78.0)], 7.0),
    Stroke([(x - 10.0, -85.0), (x + 10.0, -85.0)], 4.0, tone: 0.1),
    Stroke([(x, -107.0 - jump)], 19.0),
  ]
}
