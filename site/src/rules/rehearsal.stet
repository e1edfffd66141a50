// Works out what would come of sending the listener to a spot, without touching the lake. It has to
// be right for each millisecond at which they might be sent: they can meet a wave on the way, and
// they hold back the ice that they're near, so when they leave can change which cracks fire.
import ./course { Point, distance }
import ./ice { Thickness, Runner, Speed, speed }
import ./lake { Lake }
import ./listener { Route }
import ./proofs/form_book { along, fires, is_on_form, is_sure, meets }
import ./starter { Starter, inspected, inspection_interval }
import ./sun { Sun }
import ./tip { Run, Start, Tip, horizon }

// One rehearsal covers at most this many milliseconds of sending times, which keeps it quick.
const longest_span = 500

// Returns a time up to which the listener can be sent, at `sent_at` or any later millisecond, and
// get the tip's upset. It's none if that doesn't work at `sent_at`.
pub fn sure_until(lake: Lake, tip: Tip, sent_at: Int) -> Int? {
  proved require sent_at >= lake.time

  claim if result is some(until) { until >= sent_at and is_sure(lake, tip, sent_at, until) }

  if not tip.is_upset() or tip.ping.time - lake.time > horizon { return none }
  if lake.is_sun_held or lake.listener.at != lake.listener.goal { return none }
  if course.nearest_on_course(tip.spot) != tip.spot { return none }

  route = Route(lake.listener.at, tip.spot)
  last = min(try last_chance(lake, route, tip, :boom), try last_chance(lake, route, tip, :ping))
  if last < sent_at { return none }

  starts = [tip.boom.start, tip.ping.start]
  end = max(starts[0].fired_at, starts[1].fired_at) + 1
  card = race_card(lake, route, sent_at, min(last, sent_at + longest_span), end)
  if starts.any(start => start.fired_at >= lake.time and not card.starts.has(start)) { return none }
  card.same_until
}

// A wave that can still count. If its crack is yet to fire, its front is that far below zero.
pub data Entrant { start: Start, now: Int, front: Int, speed: Speed }

pub fn entrant(lake: Lake, start: Start, runner: Runner) -> Entrant? {
  (age, pace) = (lake.time - start.fired_at, speed(runner, lake.thickness))
  if age <= 0 {
    return Entrant { start, now: lake.time, front: age * pace, speed: pace }
  }

  fired = try lake.cracks.first_where(crack => crack.origin == start.origin and crack.age == age)
  if fired.wave(runner).is_home { return none }
  Entrant { start, now: lake.time, front: fired.wave(runner).front, speed: pace }
}

pub fn Entrant.time_at(self, place: Point) -> Int {
  claim result == @due_at(place)

  @now + (distance(@start.origin, place) - @front).ceil_div(@speed)
}

spec fn Entrant.due_at(self, place: Point) -> Int {
  @now + (distance(@start.origin, place) - @front).ceil_div(@speed)
}

spec fn Entrant.front_at(self, time: Int) -> Int { @front + (time - @now) * @speed }

proof fn is_there_when_due(wave: Entrant, place: Point, time: Int) {
  claim (wave.front_at(time) >= distance(wave.start.origin, place)) == (time >= wave.due_at(place))
}

// The last time at which the listener can set off, and be at the spot for this wave without meeting
// it on the way. It's none if the wave isn't due there when the tip says.
fn last_chance(lake: Lake, route: Route, tip: Tip, runner: Runner) -> Int? {
  proved require route.places[0] == lake.listener.at and route.goal() == tip.spot

  // All that can still go wrong is that its crack doesn't fire.
  spec start = tip.run(runner).start
  claim if result is some(until) {
    until < tip.run(runner).time and every sent_at in lake.time..=until {
      if start.fired_at < lake.time or is_fired_if_sent(lake, route, sent_at, start) {
        is_on_form(lake, tip, runner, sent_at - lake.time)
      }
    }
  }

  run = tip.run(runner)
  wave = try entrant(lake, run.start, runner)
  if wave.time_at(tip.spot) != run.time or run.time <= run.start.fired_at { return none }
  var last = run.time - max(route.strides(), 1)
  for stride in 0..route.strides() {
    invariant last <= run.time - max(route.strides(), 1)

    last = min(last, wave.time_at(route.places[stride]) - stride - 1)
  }

  prove every sent_at in lake.time..=last {
    meets(
      wave.start.origin,
      wave.front,
      wave.speed,
      along(route, lake.time - sent_at),
      run.time - lake.time,
    )
  } by {
    is_met_at_goal(wave, route, sent_at, lake.time)
  }

  last
}

proof fn is_met_at_goal(wave: Entrant, route: Route, sent_at: Int, time: Int) {
  spec due = wave.due_at(route.goal())

  require time < due and sent_at + max(route.places.size - 1, 1) <= due
  require every stride in 0..route.places.size - 1 {
    sent_at + stride < wave.due_at(route.places[stride])
  }

  decreases due - time

  claim meets(
    wave.start.origin,
    wave.front_at(time),
    wave.speed,
    along(route, time - sent_at),
    due - time,
  )

  is_there_when_due(wave, along(route, time + 1 - sent_at).at, time + 1)
  if time + 1 < due { is_met_at_goal(wave, route, sent_at, time + 1) }
}

spec fn is_fired_if_sent(lake: Lake, route: Route, sent_at: Int, start: Start) -> Bool {
  fires(lake.starter, lake.sun, lake.thickness, lake.time, along(route, lake.time - sent_at), start)
}

// The cracks to come, which are the same if the listener sets off as late as `same_until`.
pub data Card { starts: List<Start>, same_until: Int }

// Runs a copy of the starter up to `end`, for a listener who sets off at `sent_at`.
pub fn race_card(lake: Lake, route: Route, sent_at: Int, latest: Int, end: Int) -> Card {
  proved require sent_at <= latest

  claim sent_at <= result.same_until <= latest
  claim every later in sent_at..=result.same_until {
    every start in result.starts { is_fired_if_sent(lake, route, later, start) }
  }

  var starter = copy lake.starter, sun = lake.sun, starts = List<Start>(), same_until = latest
  for time in lake.time..end {
    // The copy is where the real starter would be.
    invariant every later in sent_at..=same_until {
      every start: Start {
        if fires(starter, sun, lake.thickness, time, along(route, time - later), start) {
          is_fired_if_sent(lake, route, later, start)
        }
      }
    }

    if time % inspection_interval == 0 {
      (fired, lead) =
        inspect(edit starter, sun, lake.thickness, route, time - same_until, time - sent_at)
      same_until = time - lead
      if fired is some(origin) { starts.push(Start { origin, fired_at: time }) }
    }

    sun.drift()
  }

  Card { starts, same_until }
}

// Inspects the ice for a listener who set off `most` milliseconds ago. Also returns how few that
// could have been, down to `least`, with the same outcome.
fn inspect(
  edit starter: Starter,
  sun: Sun,
  thickness: Thickness,
  route: Route,
  least: Int,
  most: Int,
) -> (Point?, Int) {
  proved require least <= most

  claim least <= result.1 <= most
  claim every lead in result.1..=most {
    if inspected(old starter, sun, thickness, along(route, lead).at) is some((later, fired)) {
      identical(later, starter) and fired == result.0
    }
  }

  if not starter.warm(sun, thickness) { return (none, least) }
  lead = least_lead(starter, sun, route, least, most)
  (starter.fire(sun, route.place_after(most)), lead)
}

fn least_lead(starter: Starter, sun: Sun, route: Route, least: Int, most: Int) -> Int {
  proved require least <= most

  claim least <= result <= most
  claim every lead in result..=most {
    starter.pick(starter.overstrained(), sun, along(route, lead).at)
      == starter.pick(starter.overstrained(), sun, along(route, most).at)
  }

  seams = starter.overstrained()
  picked = starter.pick(seams, sun, route.place_after(most))
  for stride in reverse max(least, 0)..min(most, route.strides()) {
    if starter.pick(seams, sun, route.places[stride]) != picked { return stride + 1 }
  }

  least
}
