// Works out what would come of sending the listener to a spot, without touching the lake. It has to
// be right for each millisecond at which they might be sent: they can meet a wave on the way, and
// they hold back the ice that they're near, so when they leave can change which cracks fire.
import ./course { Point, distance }
import ./ice { Runner, Speed, speed }
import ./lake { Lake }
import ./listener { Route }
import ./starter { Starter, inspection_interval }
import ./sun { Sun }
import ./tip { Run, Start, Tip, horizon }

// One rehearsal covers at most this many milliseconds of sending times, which keeps it quick.
const longest_span = 500

// Returns a time up to which the listener can be sent, at `sent_at` or any later millisecond, and
// get the tip's upset. It's none if that doesn't work at `sent_at`.
pub fn sure_until(lake: Lake, tip: Tip, sent_at: Int) -> Int? {
  if not tip.is_upset() or tip.ping.time - lake.time > horizon { return none }
  if lake.is_sun_held or lake.listener.at != lake.listener.goal { return none }
  if course.nearest_on_course(tip.spot) != tip.spot { return none }

  route = Route(lake.listener.at, tip.spot)
  last = min(try last_chance(lake, route, tip, :boom), try last_chance(lake, route, tip, :ping))
  if last < sent_at { return none }

  starts = [tip.boom.start, tip.ping.start]
  end = max(starts[0].fired_at, starts[1].fired_at) + 1
  card = race_card(lake, route, sent_at, min(last, sent_at + longest_span), end)
  if starts.any(start => start.fired_at >= lake.time and not card.starts.has(start)) { return none }
  card.same_until
}

// A wave that can still count. If its crack is yet to fire, its front is that far below zero.
pub data Entrant { start: Start, now: Int, front: Int, speed: Speed }

pub fn entrant(lake: Lake, start: Start, runner: Runner) -> Entrant? {
  (age, pace) = (lake.time - start.fired_at, speed(runner, lake.thickness))
  if age <= 0 {
    return Entrant { start, now: lake.time, front: age * pace, speed: pace }
  }

  fired = try lake.cracks.first_where(crack => crack.origin == start.origin and crack.age == age)
  if fired.wave(runner).is_home { return none }
  Entrant { start, now: lake.time, front: fired.wave(runner).front, speed: pace }
}

pub fn Entrant.time_at(self, place: Point) -> Int {
  @now + (distance(@start.origin, place) - @front).ceil_div(@speed)
}

// The last time at which the listener can set off, and be at the spot for this wave without meeting
// it on the way. It's none if the wave isn't due there when the tip says.
fn last_chance(lake: Lake, route: Route, tip: Tip, runner: Runner) -> Int? {
  run = tip.run(runner)
  wave = try entrant(lake, run.start, runner)
  if wave.time_at(tip.spot) != run.time { return none }
  var last = run.time - route.strides()
  for stride in 0..route.strides() {
    last = min(last, wave.time_at(route.places[stride]) - stride - 1)
  }

  last
}

// The cracks to come, which are the same if the listener sets off as late as `same_until`.
pub data Card { starts: List<Start>, same_until: Int }

// Runs a copy of the starter up to `end`, for a listener who sets off at `sent_at`.
pub fn race_card(lake: Lake, route: Route, sent_at: Int, latest: Int, end: Int) -> Card {
  var pistol = copy lake.starter, sun = lake.sun, starts = List<Start>(), same_until = latest
  for time in lake.time..end {
    if time % inspection_interval == 0 and pistol.warm(sun, lake.thickness) {
      same_until = time - least_lead(pistol, sun, route, time - same_until, time - sent_at)
      if pistol.fire(sun, route.place_after(time - sent_at)) is some(origin) {
        starts.push(Start { origin, fired_at: time })
      }
    }

    sun.drift()
  }

  Card { starts, same_until }
}

// The listener set off `most` milliseconds ago. Returns how few that could be, down to `least`,
// without the starter picking another seam.
fn least_lead(pistol: Starter, sun: Sun, route: Route, least: Int, most: Int) -> Int {
  seams = pistol.overstrained()
  picked = pistol.pick(seams, sun, route.place_after(most))
  for stride in reverse max(least, 0)..min(most, route.strides()) {
    if pistol.pick(seams, sun, route.places[stride]) != picked { return stride + 1 }
  }

  least
}
