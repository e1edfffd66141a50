// The photo-finish strip. Time runs from right to left, as it does in a real one, so the winner's
// nose is on the line and the loser's is behind it by the margin.
import ../rules/ice { Runner }
import ../rules/judge { PhotoFinish }
import ./plate { Plate, length, mix, ramp }
import ./shapes { Stroke }
import ./waves

const width = 320.0
const height = 112.0
const lane_height = 51.0
const finish_line = 288.0
const units_a_millisecond = 0.8

// The notches along the bottom are this many milliseconds apart.
const notch_interval = 50

pub fn developed(finish: PhotoFinish) -> Plate {
  var film = Plate(width, height, 4.0)
  for lane, runner in [Runner.ping, Runner.boom] {
    nose = x_at(finish.arrival(runner).time - finish.first.time)
    paint_lane(edit film, runner, nose, F64(lane) * lane_height)
  }

  shapes.line(edit film, [(0.0, lane_height), (width, lane_height)], 2.0, 1.0)
  shapes.box(edit film, (finish_line + 2.0, height / 2.0), 5.0, height, 1.0)
  shapes.box(edit film, (width / 2.0, height - 4.0), width + 8.0, 11.0, 1.0)
  for notch in 0..8 {
    shapes.box(edit film, (x_at(notch * notch_interval), height - 4.0), 5.0, 11.0, 0.0)
  }

  film
}

fn x_at(milliseconds_behind: Int) -> F64 {
  finish_line - F64(milliseconds_behind) * units_a_millisecond
}

// Each runner trails the same wave that it makes on the lake.
fn paint_lane(edit film: Plate, runner: Runner, nose: F64, top: F64) {
  middle = top + lane_height / 2.0
  film.shade(film.band(top, top + lane_height), (x, y, _) => {
    behind = nose - 44.0 - x - (y - middle) * (y - middle) / 70.0
    streaks = 0.12 + 0.04 * (y * 0.9).sin()
    streaks + waves.darkening(runner, behind)
  })

  athlete = match runner {
    :ping => sprinter()
    :boom => heavyweight()
  }

  shapes.figure(edit film, (nose, middle), athlete, 2.5)
}

// Both athletes are measured from their foremost point.
fn sprinter() -> List<Stroke> {
  [
    Stroke([(-5.5, -16.0)], 11.0),
    Stroke([(-13.0, -9.0), (-24.0, 3.0)], 7.5),
    Stroke([(-14.0, -8.0), (-9.0, 0.0), (-2.0, -4.0)], 4.0),
    Stroke([(-15.0, -10.0), (-27.0, -14.0), (-34.0, -8.0)], 4.0),
    Stroke([(-24.0, 3.0), (-11.0, 9.0), (-15.0, 20.0), (-11.0, 20.0)], 4.5),
    Stroke([(-24.0, 3.0), (-33.0, 13.0), (-46.0, 12.0)], 4.5),
  ]
}

fn heavyweight() -> List<Stroke> {
  [
    Stroke([(-20.0, -17.0)], 12.0),
    Stroke([(-15.0, 1.0), (-20.0, 0.0)], 30.0),
    Stroke([(-31.0, 4.0), (-6.0, 4.0)], 3.5, tone: 0.05),
    Stroke([(-30.0, -8.0), (-41.0, -7.0), (-42.0, 1.0)], 6.0),
    Stroke([(-13.0, 12.0), (-10.0, 20.0), (-5.0, 19.0)], 7.0),
    Stroke([(-24.0, 12.0), (-31.0, 19.0), (-38.0, 16.0)], 7.0),
  ]
}
