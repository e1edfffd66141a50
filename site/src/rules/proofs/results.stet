// The words in which the claims speak of the results, and the steps that prove them. None of this
// is ever run.
part of results

// Every ping and boom that arrived close together, in the order that their races ended.
pub spec fn close_pairs(heard: [Arrival]) -> [Pair] {
  last = heard.last() else return []
  earlier = heard[..heard.size - 1]
  close_pairs(earlier) + pairs_completed(earlier, last)
}

spec fn still_in_contention(heard: [Arrival]) -> [Arrival] {
  last = heard.last() else return []
  heard.filter(rival => last.time - rival.time <= widest_margin)
}

spec fn is_won_by(pair: Pair, runner: Runner) -> Bool {
  pair.0.runner == runner and pair.0.time < pair.1.time
}

// Each pair is one point, for whoever arrived first.
spec fn Score.counts(self, pairs: [Pair]) -> Bool {
  @pings == pairs.count(pair => is_won_by(pair, :ping))
    and @booms == pairs.count(pair => is_won_by(pair, :boom))
    and @pings + @booms + @dead_heats == pairs.size
}

// The stories are of the last six pairs, newest first, and are numbered from the meeting's start.
spec fn are_latest(stories: [Story], pairs: [Pair]) -> Bool {
  stories.size == min(pairs.size, 6) and every age, story in stories {
    story.number == pairs.size - age and story.finish.pair() == pairs[pairs.size - age - 1]
  }
}

spec fn is_news(story: Story, earlier: [Arrival], arrival: Arrival, minute: Int) -> Bool {
  earlier.has(story.finish.first) and story.finish.second == arrival and story.minute == minute
}

// Whether the story is among the six, unless six newer ones have come out of this total.
spec fn is_kept_while_recent(story: Story, stories: [Story], total: Int) -> Bool {
  stories.has(story) or story.number <= total - 6
}

// Whether both of the story's runners were really heard, and it's in the margin until it's too old.
spec fn Results.has_published(self, story: Story) -> Bool {
  @heard.has(story.finish.first)
    and @heard.has(story.finish.second)
    and is_kept_while_recent(story, @stories, close_pairs(@heard).size)
}

// Whether the arrival is one of the tip's two, and the other came just before it.
spec fn completes(tip: Tip, earlier: [Arrival], arrival: Arrival) -> Bool {
  tip.foretells(arrival)
    and any rival in earlier { judge.are_close(rival, arrival) and tip.foretells(rival) }
}

// Whether the latest scoop is the tip's own result, and has come with this arrival.
spec fn Results.has_new_scoop(
  self,
  tip: Tip,
  earlier: [Arrival],
  arrival: Arrival,
  minute: Int,
) -> Bool {
  @latest_scoop is some(scoop)
    and is_news(scoop, earlier, arrival, minute)
    and tip.is_met_by(scoop.finish)
}

// Whether `news` has the stories of just these finishes, which have gone into the margin unlabeled.
spec fn are_new_stories(
  news: [Story],
  finishes: [PhotoFinish],
  minute: Int,
  stories: [Story],
  total: Int,
) -> Bool {
  (every finish in finishes {
    any story in news { story.finish == finish }
  })
    and every story in news {
      finishes.has(story.finish)
        and story.minute == minute
        and not story.is_scoop
        and is_kept_while_recent(story, stories, total)
    }
}

// Whether the rest of the margin was there before, and has lost the scoop only if that's too old.
spec fn keeps_older_stories(before: Results, news: [Story], stories: [Story], total: Int) -> Bool {
  (every story in stories { before.stories.has(story) or news.has(story) })
    and if before.latest_scoop is some(scoop) { is_kept_while_recent(scoop, stories, total) }
}

proof fn old_arrivals_can_be_forgotten(heard: [Arrival], time: Int, next: Arrival) {
  require time <= next.time

  spec kept = heard.filter(rival => time - rival.time <= widest_margin)
  claim pairs_completed(kept, next) == pairs_completed(heard, next)
  claim kept.filter(rival => next.time - rival.time <= widest_margin)
    == heard.filter(rival => next.time - rival.time <= widest_margin)

  if heard.size > 0 {
    old_arrivals_can_be_forgotten(heard[..heard.size - 1], time, next)
  }
}
