// The words in which the claims speak of a lake. None of this is ever run.
part of lake

// Whether the crack has fired on this lake, in sunlight and clear of the listener, and its waves
// have yet to move.
spec fn Lake.is_brand_new(self, crack: Crack) -> Bool {
  crack.age == 0
    and crack.ping == Wave {}
    and crack.boom == Wave {}
    and @sun.warmth(crack.origin) > 0
    and distance(crack.origin, @listener.at) >= 32 * meter
}

// Whether the crack was brand new on this lake, and has since run for a millisecond.
spec fn Lake.is_a_millisecond_old(self, crack: Crack) -> Bool {
  crack.age == 1
    and crack.ping.front == speed(:ping, @thickness)
    and crack.boom.front == speed(:boom, @thickness)
    and @sun.warmth(crack.origin) > 0
    and distance(crack.origin, @listener.at) >= 32 * meter
}

// Whether this is `before` with one more crack, at this place and in this very millisecond.
pub spec fn Lake.has_one_more_crack(self, before: Lake, place: Point) -> Bool {
  fresh = @cracks.last() else return false
  fresh.origin == place
    and @is_brand_new(fresh)
    and @cracks == before.cracks + [fresh]
    and (@time, @sun, @is_sun_held, @thickness)
      == (before.time, before.sun, before.is_sun_held, before.thickness)
    and @listener == before.listener
    and @heard == before.heard
}

spec fn Lake.starter_after_shot(self, place: Point) -> Starter {
  var later = @starter
  _ = later.fire_by_hand(place, @sun, @thickness, @listener.at)
  later
}

// Whether a front of this crack is at the listener, and all that's written on the arrival is true.
spec fn Lake.bears_out(self, arrival: Arrival, crack: Crack) -> Bool {
  crack.wave(arrival.runner).front >= distance(crack.origin, @listener.at)
    and arrival.crack == crack.number
    and arrival.origin == crack.origin
    and arrival.finish_line == @listener.at
    and arrival.time == @time
    and arrival.time - arrival.fired_at == crack.age
}

pub spec fn Lake.shows(self, arrival: Arrival) -> Bool {
  any crack in @cracks { @bears_out(arrival, crack) }
}

// Whether this runner is still short of the listener. Its crack may not even have fired.
pub spec fn Lake.awaits(self, arrival: Arrival) -> Bool {
  every crack in @cracks {
    if crack.number == arrival.crack {
      crack.wave(arrival.runner).front < distance(crack.origin, @listener.at)
    }
  }
}

// Whether a wave that hadn't finished in `before` is now at the listener.
spec fn Lake.has_just_reached(self, before: Lake, index: Int, runner: Runner) -> Bool {
  require 0 <= index < @cracks.size == before.cracks.size

  not before.cracks[index].wave(runner).is_home
    and @cracks[index].wave(runner).front >= distance(@cracks[index].origin, @listener.at)
}

// Whether the arrival is that of a front from one of the first `count` cracks.
spec fn Lake.is_explained(self, before: Lake, arrival: Arrival, count: Int) -> Bool {
  require count <= @cracks.size == before.cracks.size

  any index in 0..count {
    @has_just_reached(before, index, arrival.runner) and @bears_out(arrival, @cracks[index])
  }
}

// Whether the wave has either just been heard, or is still short of the listener.
spec fn Lake.has_timed(self, crack: Crack, runner: Runner) -> Bool {
  opaque

  if crack.wave(runner).front >= distance(crack.origin, @listener.at) {
    any arrival in @heard { arrival.runner == runner and @bears_out(arrival, crack) }
  } else {
    not crack.wave(runner).is_home
  }
}

// Whether a race that stood like this a millisecond ago has gone on, and been timed.
spec fn Lake.has_run(self, earlier: Crack) -> Bool {
  any crack in @cracks {
    crack.follows(earlier, @thickness)
      and every runner: Runner { earlier.wave(runner).is_home or @has_timed(crack, runner) }
  }
}

// Whether this is the same lake as `before`, a millisecond on, in all that a tip relies on.
pub spec fn Lake.follows(self, before: Lake) -> Bool {
  @time == before.time + 1
    and @thickness == before.thickness
    and @is_sun_held == before.is_sun_held
    and (@is_sun_held or @sun == before.sun.drifted())
    and @listener.goal == before.listener.goal
    and @listener.at == before.listener.at.toward(@listener.goal, listener.skating_speed)
    and every arrival in before.heard { @heard.has(arrival) }
    and @has_inspected(before)
    and every earlier in before.cracks { earlier.boom.is_home or @has_run(earlier) }
}

// Whether the starter has done just what it was due to, and any crack that it fired is racing.
spec fn Lake.has_inspected(self, before: Lake) -> Bool {
  if before.time % starter.inspection_interval != 0 { return identical(@starter, before.starter) }
  (later, fired) = starter.inspected(
    before.starter, before.sun, before.thickness, before.listener.at,
  ) else return false
  identical(@starter, later)
    and if fired is some(origin) {
      any crack in @cracks {
        crack.origin == origin
          and before.is_a_millisecond_old(crack)
          and every runner: Runner { @has_timed(crack, runner) }
      }
    }
}
