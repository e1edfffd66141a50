// The words in which the proofs speak of a whole meeting's arrivals. None of this is ever run.
import ../crack { Crack }
import ../ice { Runner }
import ../judge { Arrival }

pub spec fn has_finished(heard: [Arrival], crack: Int, runner: Runner) -> Bool {
  any arrival in heard { arrival.crack == crack and arrival.runner == runner }
}

pub spec fn agrees_with(heard: [Arrival], crack: Crack) -> Bool {
  crack.ping.is_home == has_finished(heard, crack.number, :ping)
    and crack.boom.is_home == has_finished(heard, crack.number, :boom)
}

pub spec fn pings_beat_their_booms(heard: [Arrival]) -> Bool {
  every boom in heard {
    if boom.runner == :boom {
      any ping in heard {
        ping.runner == :ping and ping.crack == boom.crack and ping.time < boom.time
      }
    }
  }
}

pub spec fn none_finishes_twice(heard: [Arrival]) -> Bool {
  every later in 0..heard.size {
    every earlier in 0..later {
      heard[earlier].crack != heard[later].crack or heard[earlier].runner != heard[later].runner
    }
  }
}

pub proof fn own_ping_is_earlier(heard: [Arrival]) {
  require pings_beat_their_booms(heard) and none_finishes_twice(heard)
  claim every one in heard {
    every other in heard {
      if one.crack == other.crack and one.time <= other.time {
        one == other or (one.runner == :ping and other.runner == :boom and one.time < other.time)
      }
    }
  }
}
