// The whole meeting, which moves on a millisecond at a time, whatever the screen's frame rate.
import ./course { Point, distance, meter }
import ./crack { Crack, Wave }
import ./ice { Runner, Thickness, speed }
import ./judge { Arrival }
import ./listener { Listener }
import ./proofs/logbook { agrees_with, has_finished, none_finishes_twice, pings_beat_their_booms }
import ./starter { Starter }
import ./sun { Sun }

part proofs/lake

pub type Lake {
  pub sun: Sun,
  pub is_sun_held: Bool = false,
  pub thickness: Thickness,
  pub readonly listener: Listener,
  pub readonly starter: Starter,
  pub readonly cracks: List<Crack> = [],
  pub readonly time: Int = 0,
  cracks_fired: Int = 0,
  // All that `tick` has ever returned, which only the proofs keep.
  pub readonly heard: ProofOnly<List<Arrival>> = proof_only([]),
}
  claim pings_beat_their_booms(@heard)
  claim none_finishes_twice(@heard)
  // No front has reached the listener unheard.
  claim every crack in @cracks {
    every runner: Runner {
      if crack.wave(runner).front >= distance(crack.origin, @listener.at) {
        has_finished(@heard, crack.number, runner)
      }
    }
  }
  // Every race is run to the place where the listener really is.
  claim every crack in @cracks { crack.to_listener == distance(crack.origin, @listener.at) }
  // The rest tie what's been heard to the cracks, each of which has its own number.
  claim every crack in @cracks { agrees_with(@heard, crack) }
  claim every arrival in @heard { arrival.time <= @time and arrival.crack <= @cracks_fired }
  claim every crack in @cracks { crack.number <= @cracks_fired }
  claim every later in 0..@cracks.size {
    every earlier in 0..later { @cracks[earlier].number < @cracks[later].number }
  }

pub fn Lake.new(seed: Int, sun: Sun, thickness: Thickness, listener: Point) -> Lake {
  Lake { sun, thickness, listener: Listener(listener), starter: Starter(seed, sun) }
}

// Every visit opens on the same morning, with the first races already under way.
pub fn Lake.at_sunrise() -> Lake {
  var lake = Lake(1, Sun.at_minute(8 * 60 + 50), 20, Point.in_meters(400, 300))
  while lake.time < 2000 { _ = lake.tick() }
  lake
}

pub fn Lake.call_listener(edit self, goal: Point) { @listener.head_for(goal) }

// The places that are about to crack.
pub fn Lake.crosses(self) -> List<Point> { @starter.crosses(@sun, @thickness, @listener.at) }

pub fn Lake.nearest_cross(self) -> Point? {
  claim (result is none) == @crosses().is_empty()
  claim if result is some(nearest) {
    @crosses().has(nearest) and every cross in @crosses() {
      distance(nearest, @listener.at) <= distance(cross, @listener.at)
    }
  }

  @crosses().min_by(cross => distance(cross, @listener.at))
}

// Cracks the ice at once if there's a cross at this place, and returns whether there was.
pub fn Lake.fire_by_hand(edit self, place: Point) -> Bool {
  claim result == (old self).crosses().has(place)
  claim if result { @has_one_more_crack(old self, place) } else { identical(self, old self) }
  claim identical(@starter, (old self).starter_after_shot(place))

  if not @starter.fire_by_hand(place, @sun, @thickness, @listener.at) { return false }
  @start_race(place)
  true
}

// Moves on by a millisecond, and returns the waves that reached the listener in it.
pub fn Lake.tick(edit self) -> List<Arrival> {
  claim @time == old @time + 1 and @heard == old @heard + result
  claim every arrival in result { @shows(arrival) }
  claim @follows(old self)

  // Each race goes on at the ice's pace until both waves are home, and no other comes from nowhere.
  claim every earlier in old @cracks {
    (earlier.ping.is_home and earlier.boom.is_home)
      or any crack in @cracks { crack.follows(earlier, old @thickness) }
  }

  claim every crack in @cracks {
    (old self).is_a_millisecond_old(crack)
      or any earlier in old @cracks { crack.follows(earlier, old @thickness) }
  }

  if @time % starter.inspection_interval == 0 {
    @clear_finished_cracks()
    @fire_if_ready()
  }

  spec field = @cracks
  prove every crack in field { (old @cracks).has(crack) or (old self).is_brand_new(crack) }
  prove every earlier in old @cracks { earlier.boom.is_home or field.has(earlier) }

  if not @is_sun_held { @sun.drift() }
  arrivals = @run_waves()
  prove every crack in @cracks {
    any earlier in field { crack.follows(earlier, @thickness) }
  }

  prove every earlier in field { @has_run(earlier) }
  prove every earlier in old @cracks { earlier.boom.is_home or @has_run(earlier) }
  prove @has_inspected(old self)
  arrivals
}

fn Lake.fire_if_ready(edit self) {
  origin = @starter.inspect(@sun, @thickness, @listener.at) else return
  @start_race(origin)
}

fn Lake.start_race(edit self, origin: Point) {
  proved require distance(origin, @listener.at) >= crack.clearance

  @cracks_fired += 1
  @cracks.push(Crack(@cracks_fired, origin, distance(origin, @listener.at)))
}

fn Lake.clear_finished_cracks(edit self) {
  // A wave that hasn't reached the listener is never taken out of the race.
  claim every crack in old @cracks {
    (crack.ping.is_home and crack.boom.is_home) or @cracks.has(crack)
  }

  @cracks.retain(
    crack => not crack.boom.is_home or crack.boom.front < past_every_shore(crack.origin)
  )
}

// The extra is for the bays beyond the course, and for the swells that trail the front.
fn past_every_shore(origin: Point) -> Int { course.longest_run_from(origin) + 160 * meter }

fn Lake.run_waves(edit self) -> List<Arrival> {
  claim @cracks.size == old @cracks.size
  claim every index, crack in @cracks { crack.follows((old @cracks)[index], @thickness) }

  // The arrivals are exactly the fronts that have just reached the listener for the first time.
  claim every arrival in result { @is_explained(old self, arrival, @cracks.size) }
  claim every index in 0..@cracks.size {
    every runner: Runner {
      if @has_just_reached(old self, index, runner) {
        any arrival in result {
          arrival.runner == runner and @bears_out(arrival, @cracks[index])
        }
      }
    }
  }

  claim every index, crack in @cracks {
    every runner: Runner {
      (old @cracks)[index].wave(runner).is_home or @has_timed(crack, runner)
    }
  }

  @time += 1
  @listener.stride()
  var arrivals = List<Arrival>()
  for index in 0..@cracks.size {
    invariant every arrival in arrivals { @is_explained(old self, arrival, index) }
    invariant every done in 0..index {
      @cracks[done].to_listener == distance(@cracks[done].origin, @listener.at)
    }

    edit crack = @cracks[index]
    runner = crack.run(@thickness, distance(crack.origin, @listener.at)) else continue
    arrivals.push(arrival_of(runner, crack, @listener.at, @time))
  }

  @heard = proof_only(@heard + arrivals)
  arrivals
}

fn arrival_of(runner: Runner, crack: Crack, finish_line: Point, time: Int) -> Arrival {
  Arrival {
    runner,
    crack: crack.number,
    origin: crack.origin,
    finish_line,
    fired_at: time - crack.age,
    time,
  }
}
