// The sports desk's record of the meeting: the latest times, the close results and the score.
import ./ice { Runner }
import ./judge { Arrival, Judge, PhotoFinish }

// The margin has room for this many stories.
pub const most_stories = 6

// `minute` is the time of day by the sun.
pub data Story { key number: Int, minute: Int, finish: PhotoFinish }

pub data Score { pings: Int = 0, booms: Int = 0, dead_heats: Int = 0 }

pub fn Score.total(self) -> Int { @pings + @booms + @dead_heats }

pub type Results {
  pub readonly score: Score = Score {},
  // The newest comes first.
  pub readonly stories: List<Story> = [],
  judge: Judge = Judge(),
  latest_ping: Arrival? = none,
  latest_boom: Arrival? = none,
  // Every arrival that has been recorded, which only the proofs keep.
  pub readonly heard: ProofOnly<List<Arrival>> = proof_only([]),
}

pub fn Results.new() -> Results { Results {} }

pub fn Results.latest(self, runner: Runner) -> Arrival? {
  match runner {
    :ping => @latest_ping
    :boom => @latest_boom
  }
}

pub fn Results.record(edit self, arrival: Arrival, minute: Int) {
  claim @heard == old @heard + [arrival]

  match arrival.runner {
    :ping => @latest_ping = arrival
    :boom => @latest_boom = arrival
  }

  for finish in @judge.record(arrival) { @publish(finish, minute) }
  @heard = proof_only(@heard + [arrival])
}

fn Results.publish(edit self, finish: PhotoFinish, minute: Int) {
  // The point goes to whoever reached the listener sooner, and the story leads the margin.
  spec boom_behind = finish.arrival(:boom).time - finish.arrival(:ping).time
  claim @score.pings == old @score.pings + if boom_behind > 0 { 1 } else { 0 }
  claim @score.booms == old @score.booms + if boom_behind < 0 { 1 } else { 0 }
  claim @stories.first()?.finish == finish

  match finish.winner() {
    some(:ping) => @score.pings += 1
    some(:boom) => @score.booms += 1
    none => @score.dead_heats += 1
  }

  @stories.insert(0, Story { number: @score.total(), minute, finish })
  @stories.truncate(most_stories)
}
