// The sports desk's record of the meeting: the latest times, the close results and the score.
import ./ice { Runner }
import ./judge { Arrival, Judge, Pair, PhotoFinish, pairs_completed, widest_margin }
import ./tip { Tip }

// The margin has room for this many stories.
pub const most_stories = 6

// `minute` is the time of day by the sun.
pub data Story { key number: Int, minute: Int, finish: PhotoFinish, is_scoop: Bool = false }

// Each scoop is also one of the booms.
pub data Score { pings: Int = 0, booms: Int = 0, dead_heats: Int = 0, scoops: Int = 0 }

pub fn Score.total(self) -> Int { @pings + @booms + @dead_heats }

pub type Results {
  pub readonly score: Score = Score {},
  // The newest comes first.
  pub readonly stories: List<Story> = [],
  pub readonly latest_scoop: Story? = none,
  judge: Judge = Judge(),
  latest_ping: Arrival? = none,
  latest_boom: Arrival? = none,
  // Every arrival that has been recorded, which only the proofs keep.
  pub readonly heard: ProofOnly<List<Arrival>> = proof_only([]),
}
  claim @score.counts(close_pairs(@heard))
  claim are_latest(@stories, close_pairs(@heard))
  claim every story in @stories {
    @heard.has(story.finish.first) and @heard.has(story.finish.second)
  }
  // The latest scoop was really heard, and is among the six until it's too old.
  claim if @latest_scoop is some(scoop) {
    scoop.is_scoop
      and @heard.has(scoop.finish.first)
      and @heard.has(scoop.finish.second)
      and (@stories.has(scoop) or scoop.number <= close_pairs(@heard).size - 6)
  }
  // The judge has forgotten only those that are too old to be in another photo finish.
  claim @judge.recent == still_in_contention(@heard)

// Every ping and boom that arrived close together, in the order that their races ended.
pub spec fn close_pairs(heard: [Arrival]) -> [Pair] {
  last = heard.last() else return []
  earlier = heard[..heard.size - 1]
  close_pairs(earlier) + pairs_completed(earlier, last)
}

spec fn still_in_contention(heard: [Arrival]) -> [Arrival] {
  last = heard.last() else return []
  heard.filter(rival => last.time - rival.time <= widest_margin)
}

spec fn is_won_by(pair: Pair, runner: Runner) -> Bool {
  pair.0.runner == runner and pair.0.time < pair.1.time
}

// Each pair is one point, for whoever arrived first.
spec fn Score.counts(self, pairs: [Pair]) -> Bool {
  @pings == pairs.count(pair => is_won_by(pair, :ping))
    and @booms == pairs.count(pair => is_won_by(pair, :boom))
    and @pings + @booms + @dead_heats == pairs.size
}

// The stories are of the last six pairs, newest first, and are numbered from the meeting's start.
spec fn are_latest(stories: [Story], pairs: [Pair]) -> Bool {
  stories.size == min(pairs.size, 6) and every age, story in stories {
    story.number == pairs.size - age and story.finish.pair() == pairs[pairs.size - age - 1]
  }
}

spec fn is_news(story: Story, earlier: [Arrival], arrival: Arrival, minute: Int) -> Bool {
  earlier.has(story.finish.first) and story.finish.second == arrival and story.minute == minute
}

pub fn Results.new() -> Results { Results {} }

pub fn Results.latest(self, runner: Runner) -> Arrival? {
  match runner {
    :ping => @latest_ping
    :boom => @latest_boom
  }
}

// The latest six stories, and then the latest scoop if it's older than those.
pub fn Results.in_margin(self) -> List<Story> {
  claim every story in @stories { result.has(story) }
  claim if @latest_scoop is some(scoop) { result.has(scoop) }
  claim every story in result { @stories.has(story) or story == @latest_scoop }

  // So none appears twice.
  claim every later in 0..result.size {
    every earlier in 0..later { result[earlier].number > result[later].number }
  }

  if @latest_scoop is some(scoop) and not @stories.has(scoop) {
    @stories + [scoop]
  } else {
    @stories
  }
}

// `taken` is the tip that's running, if there is one. Returns whether it has just come in.
pub fn Results.record(edit self, arrival: Arrival, minute: Int, taken: Tip? = none) -> Bool {
  proved require every earlier in @heard { earlier.time <= arrival.time }

  claim @heard == old @heard + [arrival]
  claim every story in @stories {
    (old @stories).has(story) or is_news(story, old @heard, arrival, minute)
  }

  // There's a scoop just if this arrival completes the tip's pair, and it's that pair alone.
  claim result
    == (taken is some(tip)
      and tip.foretells(arrival)
      and any rival in old @heard { judge.are_close(rival, arrival) and tip.foretells(rival) })

  claim @score.scoops == old @score.scoops + if result { 1 } else { 0 }
  claim if result {
    @latest_scoop is some(scoop)
      and is_news(scoop, old @heard, arrival, minute)
      and taken is some(tip)
      and tip.is_met_by(scoop.finish)
  } else {
    @latest_scoop == old @latest_scoop
  }

  claim every story in @stories {
    if story.is_scoop { (old @stories).has(story) or story == @latest_scoop }
  }

  claim every runner: Runner {
    @latest(runner)
      == if runner == arrival.runner { some(arrival) } else { (old self).latest(runner) }
  }

  match arrival.runner {
    :ping => @latest_ping = arrival
    :boom => @latest_boom = arrival
  }

  proof old_arrivals_can_be_forgotten(@heard, @heard.last()?.time else arrival.time, arrival)
  finishes = @judge.record(arrival)
  spec pairs = finishes.map(finish => finish.pair())
  prove pairs == pairs_completed(@heard, arrival)
  scoop_at = finishes.find_where(finish => taken is some(tip) and tip.is_met_by(finish))
  for done, finish in finishes {
    invariant @score.counts(close_pairs(@heard) + pairs[..done])
    invariant are_latest(@stories, close_pairs(@heard) + pairs[..done])
    invariant every story in @stories {
      (old @stories).has(story) or is_news(story, @heard, arrival, minute)
    }

    spec has_scooped = scoop_at is some(at) and at < done

    invariant @score.scoops == old @score.scoops + if has_scooped { 1 } else { 0 }
    invariant if scoop_at is some(at) and at < done {
      @latest_scoop is some(scoop)
        and scoop.is_scoop
        and scoop.finish == finishes[at]
        and scoop.minute == minute
    } else {
      @latest_scoop == old @latest_scoop
    }

    invariant if @latest_scoop is some(scoop) {
      @stories.has(scoop) or scoop.number <= close_pairs(@heard).size + done - 6
    }

    invariant every story in @stories {
      if story.is_scoop {
        (old @stories).has(story) or (has_scooped and story == @latest_scoop)
      }
    }

    publish(
      edit @score,
      edit @stories,
      finish,
      minute,
      done == scoop_at,
      proof_only(close_pairs(@heard) + pairs[..done]),
    )

    if done == scoop_at { @latest_scoop = @stories[0] }
  }

  @heard = proof_only(@heard + [arrival])
  scoop_at is not none
}

// `earlier` has the pairs that have been published already, and is only for the proof.
fn publish(
  edit score: Score,
  edit stories: List<Story>,
  finish: PhotoFinish,
  minute: Int,
  is_scoop: Bool,
  earlier: ProofOnly<List<Pair>>,
) {
  proved require score.counts(earlier) and are_latest(stories, earlier)

  claim score.counts(earlier + [finish.pair()]) and are_latest(stories, earlier + [finish.pair()])

  // The point goes to whoever reached the listener sooner, and the story leads the margin.
  spec boom_behind = finish.arrival(:boom).time - finish.arrival(:ping).time
  claim score.pings == old score.pings + if boom_behind > 0 { 1 } else { 0 }
  claim score.booms == old score.booms + if boom_behind < 0 { 1 } else { 0 }
  claim stories.first()?.finish == finish

  match finish.winner() {
    some(:ping) => score.pings += 1
    some(:boom) => score.booms += 1
    none => score.dead_heats += 1
  }

  if is_scoop { score.scoops += 1 }
  stories.insert(0, Story { number: score.total(), minute, finish, is_scoop })
  stories.truncate(most_stories)
}

proof fn old_arrivals_can_be_forgotten(heard: [Arrival], time: Int, next: Arrival) {
  require time <= next.time

  spec kept = heard.filter(rival => time - rival.time <= widest_margin)
  claim pairs_completed(kept, next) == pairs_completed(heard, next)
  claim kept.filter(rival => next.time - rival.time <= widest_margin)
    == heard.filter(rival => next.time - rival.time <= widest_margin)

  if heard.size > 0 {
    old_arrivals_can_be_forgotten(heard[..heard.size - 1], time, next)
  }
}
