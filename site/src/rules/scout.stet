// Looks for a likely tip. It only has to guess well, since a rehearsal has the last word.
import random
import ./course { Point, meter }
import ./lake { Lake }
import ./listener { Route, skating_speed }
import ./rehearsal { Entrant }
import ./tip { Run, Start, Tip, horizon }

const spots_tried = 100

// A spot is this far inside the course's ends, and to one side of the listener, so that on the
// smallest screen a finger has room on its mark.
const east_limit = 80 * meter
const west_limit = 880 * meter
const elbow_room = 110 * meter

// Tries a few spots, and returns the tip that looks set to last longest.
pub fn likely_tip(lake: Lake, shortest_life: Int) -> Tip? {
  starts = starts_in_prospect(lake)
  booms = starts.filter_map(start => rehearsal.entrant(lake, start, :boom))
  pings = starts.filter_map(start => rehearsal.entrant(lake, start, :ping))
  var luck = random.new(lake.time), best: Tip? = none, longest_life = shortest_life - 1
  for _ in 0..spots_tried {
    spot = Point { x: luck.between(east_limit, west_limit), y: luck.below(2 * course.radius) }
    if course.nearest_on_course(spot) != spot { continue }
    if (spot.x - lake.listener.at.x).abs() < elbow_room { continue }
    ping_runs = pings.map(ping => run_to(spot, ping))
    for boom in booms {
      boom_run = run_to(spot, boom)
      for index, ping_run in ping_runs {
        tip = Tip { spot, boom: boom_run, ping: ping_run }
        if not tip.is_upset() or tip.ping.time - lake.time > horizon { continue }
        life = min(time_to_spare(lake, spot, boom), time_to_spare(lake, spot, pings[index]))
        if life > longest_life { (best, longest_life) = (tip, life) }
      }
    }
  }

  best
}

// The cracks that have fired, and those that would if the listener were out of their way.
fn starts_in_prospect(lake: Lake) -> List<Start> {
  ashore = Point.in_meters(1000, 1000)
  card = rehearsal.race_card(lake, Route(ashore, ashore), lake.time, lake.time, lake.time + horizon)
  lake.cracks.map(crack => Start { origin: crack.origin, fired_at: lake.time - crack.age })
    + card.starts
}

fn run_to(spot: Point, wave: Entrant) -> Run { Run { start: wave.start, time: wave.time_at(spot) } }

// Roughly how long the listener can wait before setting off.
fn time_to_spare(lake: Lake, spot: Point, wave: Entrant) -> Int {
  skate = course.distance(lake.listener.at, spot) / skating_speed
  min(wave.time_at(lake.listener.at), wave.time_at(spot) - skate) - lake.time
}
