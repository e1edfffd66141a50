// The words in which the proofs say that a tip will come true. None of this is ever run.
// `wait` is how many more milliseconds the listener stands still before skating to the spot.
import ../course { Point, distance }
import ../ice { Runner, Thickness, speed }
import ../judge { Arrival }
import ../lake { Lake }
import ../listener { Route, skating_speed }
import ../starter { Starter, inspected, inspection_interval }
import ../sun { Sun }
import ../tip { Start, Tip }

pub spec data Skate { at: Point, spot: Point, wait: Int }

pub spec fn Skate.next(self) -> Skate {
  at = if @wait > 0 { @at } else { @at.toward(@spot, skating_speed) }
  Skate { at, spot: @spot, wait: max(@wait - 1, 0) }
}

// Whether the starter is going to fire this very crack.
pub spec fn fires(
  starter: Starter,
  sun: Sun,
  thickness: Thickness,
  time: Int,
  skate: Skate,
  start: Start,
) -> Bool {
  decreases start.fired_at - time + 1

  if time > start.fired_at { return false }
  if time % inspection_interval != 0 {
    return fires(starter, sun.drifted(), thickness, time + 1, skate.next(), start)
  }

  (later, origin) = inspected(starter, sun, thickness, skate.at) else return true
  if time == start.fired_at { return origin == start.origin }
  fires(later, sun.drifted(), thickness, time + 1, skate.next(), start)
}

// Whether a front first reaches the listener in just `left` milliseconds, and at the spot.
pub spec fn meets(origin: Point, front: Int, pace: Int, skate: Skate, left: Int) -> Bool {
  decreases left

  if left < 1 { return false }
  next = skate.next()
  if front + pace >= distance(origin, next.at) { return left == 1 and next.at == skate.spot }
  meets(origin, front + pace, pace, next, left - 1)
}

// Whether one of the tip's waves has arrived as foretold, or is going to.
pub spec fn is_on_form(lake: Lake, tip: Tip, runner: Runner, wait: Int) -> Bool {
  opaque

  run = tip.run(runner)
  (age, left) = (lake.time - run.start.fired_at, run.time - lake.time)
  pace = speed(runner, lake.thickness)
  skate = Skate { at: lake.listener.at, spot: tip.spot, wait }
  if left <= 0 {
    any arrival in lake.heard { arrival.runner == runner and tip.foretells(arrival) }
  } else if age <= 0 {
    run.time > run.start.fired_at
      and fires(lake.starter, lake.sun, lake.thickness, lake.time, skate, run.start)
      and meets(run.start.origin, age * pace, pace, skate, left)
  } else {
    any crack in lake.cracks {
      crack.origin == run.start.origin
        and crack.age == age
        and not crack.wave(runner).is_home
        and meets(crack.origin, crack.wave(runner).front, pace, skate, left)
    }
  }
}

// The proofs' own account of an upset, which shares none of the tip's code.
spec fn promises_an_upset(tip: Tip) -> Bool {
  boom_meters = (distance(tip.boom.start.origin, tip.spot) + 500) / 1000
  ping_meters = (distance(tip.ping.start.origin, tip.spot) + 500) / 1000
  0 < tip.ping.time - tip.boom.time <= 200 and 2 * ping_meters >= 3 * boom_meters
}

// Whether the tip works for a listener who's sent at any time from `first` to `last`.
pub spec fn is_sure(lake: Lake, tip: Tip, first: Int, last: Int) -> Bool {
  promises_an_upset(tip)
    and last < tip.boom.time
    and tip.ping.time - lake.time <= 10_000
    and course.nearest_on_course(tip.spot) == tip.spot
    and not lake.is_sun_held
    and lake.listener.at == lake.listener.goal
    and every sent_at in first..=last {
      every runner: Runner { is_on_form(lake, tip, runner, sent_at - lake.time) }
    }
}

// Whether the listener is on their way to a tip that works.
pub spec fn is_running(lake: Lake, tip: Tip) -> Bool {
  promises_an_upset(tip)
    and not lake.is_sun_held
    and lake.listener.goal == tip.spot
    and every runner: Runner { is_on_form(lake, tip, runner, 0) }
}

pub spec fn sent_by_hand(scene: Lake, goal: Point) -> Lake {
  var sent = scene
  sent.call_listener(goal)
  sent
}

pub proof fn sure_tip_runs_once_taken(lake: Lake, tip: Tip, last: Int) {
  require lake.time <= last and is_sure(lake, tip, lake.time, last)
  claim is_running(sent_by_hand(lake, tip.spot), tip)

  prove is_on_form(lake, tip, :boom, 0) and is_on_form(lake, tip, :ping, 0)
}

pub proof fn form_holds(before: Lake, after: Lake, tip: Tip, runner: Runner, wait: Int) {
  require after.follows(before) and not before.is_sun_held
  require wait >= 0 and before.listener.goal == if wait > 0 { before.listener.at } else { tip.spot }
  require is_on_form(before, tip, runner, wait)
  claim is_on_form(after, tip, runner, max(wait - 1, 0))
}

// The listener who set off along the route this many milliseconds ago.
pub spec fn along(route: Route, lead: Int) -> Skate {
  Skate {
    at: route.places[lead.clamp(0, route.places.size - 1)],
    spot: route.goal(),
    wait: max(-lead, 0),
  }
}
