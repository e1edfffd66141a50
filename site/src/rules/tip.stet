// A racing tip: a spot on the ice, and the upset that the listener will get there.
import ./course { Point, distance, is_half_as_far_again }
import ./ice { Runner }
import ./judge { Arrival, PhotoFinish, widest_margin }

// Both waves arrive within this many milliseconds.
pub const horizon = 10_000

// A crack that has fired or is going to. Its number depends on what else fires, so it's left out.
pub data Start { origin: Point, fired_at: Int }

pub data Run { start: Start, time: Int }

pub data Tip { spot: Point, boom: Run, ping: Run }

pub fn Tip.run(self, runner: Runner) -> Run {
  match runner {
    :ping => @ping
    :boom => @boom
  }
}

pub fn Tip.margin(self) -> Int { @ping.time - @boom.time }

fn Tip.length(self, runner: Runner) -> Int { distance(@run(runner).start.origin, @spot) }

pub fn Tip.is_upset(self) -> Bool {
  0 < @margin() <= widest_margin and is_half_as_far_again(@length(:ping), @length(:boom))
}

pub fn Tip.foretells(self, arrival: Arrival) -> Bool {
  start = Start { origin: arrival.origin, fired_at: arrival.fired_at }
  @run(arrival.runner) == Run { start, time: arrival.time } and arrival.finish_line == @spot
}

pub fn Tip.is_met_by(self, finish: PhotoFinish) -> Bool {
  @foretells(finish.first) and @foretells(finish.second)
}

test "an upset is a photo finish that the boom wins, by the printed meters" {
  (boom_run, ping_run, margin, is_upset) = each(
    (100_499, 149_500, 1, true),
    (100_500, 149_500, 1, false),
    (100_499, 149_499, 1, false),
    (100_000, 300_000, 200, true),
    (100_000, 300_000, 201, false),
    (100_000, 300_000, 0, false),
  )

  boom = Run { start: Start { origin: Point.clamped(boom_run, 0), fired_at: 0 }, time: 5000 }
  ping = Run {
    start: Start { origin: Point.clamped(0, ping_run), fired_at: 0 },
    time: 5000 + margin,
  }

  expect Tip { spot: Point.clamped(0, 0), boom, ping }.is_upset() == is_upset
}
