// The sports desk's record of the meeting: the latest times, the close results and the score.
import ./ice { Runner }
import ./judge { Arrival, Judge, Pair, PhotoFinish, pairs_completed, widest_margin }
import ./tip { Tip }

part proofs/results

// The margin has room for this many stories.
pub const most_stories = 6

// `minute` is the time of day by the sun.
pub data Story { key number: Int, minute: Int, finish: PhotoFinish, is_scoop: Bool = false }

// Each scoop is also one of the booms.
pub data Score { pings: Int = 0, booms: Int = 0, dead_heats: Int = 0, scoops: Int = 0 }

pub fn Score.total(self) -> Int { @pings + @booms + @dead_heats }

pub type Results {
  pub readonly score: Score = Score {},
  // The newest comes first.
  pub readonly stories: List<Story> = [],
  pub readonly latest_scoop: Story? = none,
  judge: Judge = Judge(),
  latest_ping: Arrival? = none,
  latest_boom: Arrival? = none,
  // Every arrival that has been recorded, which only the proofs keep.
  pub readonly heard: ProofOnly<List<Arrival>> = proof_only([]),
}
  claim @score.counts(close_pairs(@heard))
  claim are_latest(@stories, close_pairs(@heard))
  claim every story in @stories {
    @heard.has(story.finish.first) and @heard.has(story.finish.second)
  }
  // The latest scoop was really heard, and is among the six until it's too old.
  claim if @latest_scoop is some(scoop) {
    scoop.is_scoop
      and @heard.has(scoop.finish.first)
      and @heard.has(scoop.finish.second)
      and is_kept_while_recent(scoop, @stories, close_pairs(@heard).size)
  }
  // The judge has forgotten only those that are too old to be in another photo finish.
  claim @judge.recent == still_in_contention(@heard)

pub fn Results.new() -> Results { Results {} }

pub fn Results.latest(self, runner: Runner) -> Arrival? {
  match runner {
    :ping => @latest_ping
    :boom => @latest_boom
  }
}

// The latest six stories, and then the latest scoop if it's older than those.
pub fn Results.in_margin(self) -> List<Story> {
  claim every story in @stories { result.has(story) }
  claim if @latest_scoop is some(scoop) { result.has(scoop) }
  claim every story in result { @stories.has(story) or story == @latest_scoop }

  // So none appears twice.
  claim every later in 0..result.size {
    every earlier in 0..later { result[earlier].number > result[later].number }
  }

  if @latest_scoop is some(scoop) and not @stories.has(scoop) {
    @stories + [scoop]
  } else {
    @stories
  }
}

// `taken` is the tip that's running, if there is one. Returns whether it has just come in.
pub fn Results.record(edit self, arrival: Arrival, minute: Int, taken: Tip? = none) -> Bool {
  proved require every earlier in @heard { earlier.time <= arrival.time }

  claim @heard == old @heard + [arrival]
  claim every story in @stories {
    (old @stories).has(story) or is_news(story, old @heard, arrival, minute)
  }

  // There's a scoop just if this arrival completes the tip's pair, and it's that pair alone.
  claim result == (taken is some(tip) and completes(tip, old @heard, arrival))
  claim @score.scoops == old @score.scoops + if result { 1 } else { 0 }
  claim if result {
    taken is some(tip) and @has_new_scoop(tip, old @heard, arrival, minute)
  } else {
    @latest_scoop == old @latest_scoop
  }

  claim every story in @stories {
    if story.is_scoop { (old @stories).has(story) or story == @latest_scoop }
  }

  claim every runner: Runner {
    @latest(runner)
      == if runner == arrival.runner { some(arrival) } else { (old self).latest(runner) }
  }

  match arrival.runner {
    :ping => @latest_ping = arrival
    :boom => @latest_boom = arrival
  }

  news = @write_up(arrival, minute)
  tipped = news.first_where(story => taken is some(tip) and tip.is_met_by(story.finish))
  if tipped is some(story) { @award_scoop(story) }
  tipped is not none
}

// The story may have left the margin already, if it was early in a large bunch.
fn Results.award_scoop(edit self, story: Story) {
  proved require @has_published(story)

  scoop = Story { ..story, is_scoop: true }
  if @stories.find(story) is some(place) { @stories[place] = scoop }
  @latest_scoop = scoop
  @score.scoops += 1
}

// Publishes each photo finish that this arrival completes, and returns those stories.
fn Results.write_up(edit self, arrival: Arrival, minute: Int) -> List<Story> {
  proved require every earlier in @heard { earlier.time <= arrival.time }

  claim every story in result {
    is_news(story, old @heard, arrival, minute) and @has_published(story)
  }

  claim every rival in old @heard {
    if judge.are_close(rival, arrival) {
      any story in result { story.finish.first == rival }
    }
  }

  proof old_arrivals_can_be_forgotten(@heard, @heard.last()?.time else arrival.time, arrival)
  finishes = @judge.record(arrival)
  spec pairs = finishes.map(finish => finish.pair())
  prove pairs == pairs_completed(@heard, arrival)
  var news = List<Story>()
  for done, finish in finishes {
    spec published = close_pairs(@heard) + pairs[..done]

    invariant @score.counts(published) and are_latest(@stories, published)
    invariant are_new_stories(news, finishes[..done], minute, @stories, published.size)
    invariant keeps_older_stories(old self, news, @stories, published.size)
    invariant @score.scoops == old @score.scoops

    news.push(publish(edit @score, edit @stories, finish, minute, proof_only(published)))
  }

  @heard = proof_only(@heard + [arrival])
  news
}

// `earlier` has the pairs that have been published already, and is only for the proof.
fn publish(
  edit score: Score,
  edit stories: List<Story>,
  finish: PhotoFinish,
  minute: Int,
  earlier: ProofOnly<List<Pair>>,
) -> Story {
  proved require score.counts(earlier) and are_latest(stories, earlier)

  claim score.counts(earlier + [finish.pair()]) and are_latest(stories, earlier + [finish.pair()])

  // The point goes to whoever reached the listener sooner, and the story leads the margin.
  spec boom_behind = finish.arrival(:boom).time - finish.arrival(:ping).time
  claim score.pings == old score.pings + if boom_behind > 0 { 1 } else { 0 }
  claim score.booms == old score.booms + if boom_behind < 0 { 1 } else { 0 }
  claim stories.first()?.finish == finish

  match finish.winner() {
    some(:ping) => score.pings += 1
    some(:boom) => score.booms += 1
    none => score.dead_heats += 1
  }

  story = Story { number: score.total(), minute, finish }
  stories.insert(0, story)
  stories.truncate(most_stories)
  story
}
