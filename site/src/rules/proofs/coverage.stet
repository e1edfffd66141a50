// The words in which the claims speak of the paper's coverage, and the steps that prove them. None
// of this is ever run.
part of coverage

spec fn has_no_family_upset(stories: [Story]) -> Bool {
  every story in stories {
    if story.finish.first.crack == story.finish.second.crack {
      story.finish.first.runner == :ping and story.finish.first.time < story.finish.second.time
    }
  }
}

// Whether the negative has heard only what this lake has, and shows each arrival of its own time.
spec fn is_from_the_past_of(negative: Lake, scene: Lake) -> Bool {
  negative.time <= scene.time
    and every arrival in negative.heard { scene.heard.has(arrival) }
    and every arrival in scene.heard {
      if arrival.time == negative.time { negative.shows(arrival) }
    }
}

// Whether the result is an upset, at the spot and the times that the tip gave.
spec fn is_as_tipped(finish: PhotoFinish, tip: Tip) -> Bool {
  (boom, ping) = finish.pair()
  (boom.runner, boom.time, boom.finish_line) == (Runner.boom, tip.boom.time, tip.spot)
    and (ping.runner, ping.time, ping.finish_line) == (Runner.ping, tip.ping.time, tip.spot)
    and boom.time < ping.time
    and 2 * ((ping.distance() + 500) / 1000) >= 3 * ((boom.distance() + 500) / 1000)
}

spec fn ticked_alone(scene: Lake) -> Lake {
  var later = scene
  _ = later.tick()
  later
}

// Whether the results are untouched, and any tip has gone just if it should have.
spec fn Coverage.only_calls_off(self, before: Coverage, should: Bool) -> Bool {
  identical(@desk, before.desk)
    and @tips.taken() == (if should { none } else { before.tips.taken() })
    and @tips.offer() == (if should { none } else { before.tips.offer() })
}

// A taken tip runs until the millisecond that it names, and is then the one new scoop.
spec fn Coverage.scoops_just_when_due(self, before: Coverage) -> Bool {
  taken = before.tips.taken()
  if taken is some(tip) and tip.ping.time == before.scene.time + 1 {
    @tips.taken() is none
      and @desk.score.scoops == before.desk.score.scoops + 1
      and @desk.latest_scoop is some(scoop)
      and is_as_tipped(scoop.finish, tip)
  } else {
    @tips.taken() == taken
      and @desk.score.scoops == before.desk.score.scoops
      and @desk.latest_scoop == before.desk.latest_scoop
  }
}

// A new offer is sure for two seconds, and stands for as long as it's sure.
spec fn Coverage.stands_by_offers(self, before: Coverage) -> Bool {
  (if @tips.status is :offering(offered) and offered.tip != before.tips.offer() {
    offered.sure_until >= @scene.time + 2000
  })
    and (if before.tips.status is :offering(offered) and @scene.time <= offered.sure_until {
      @tips.status == before.tips.status
    })
}

// Once the lake has moved on, the desk lacks only the new arrivals, and the tips and the negatives
// are still true. A tip that's due has both of its arrivals.
proof fn survives_the_tick(before: Coverage, scene: Lake, arrivals: [Arrival]) {
  require scene.follows(before.scene) and scene.heard == before.scene.heard + arrivals
  require every arrival in arrivals { scene.shows(arrival) }

  claim before.desk.heard + arrivals
    == scene.heard.filter(arrival => arrival.time > before.opened_at)

  claim before.tips.is_right(scene)
  claim is_from_the_past_of(scene, scene)
  claim every negative in before.archive.negatives { is_from_the_past_of(negative, scene) }
  claim if before.tips.taken() is some(tip) and tip.ping.time == scene.time {
    has_ping_of(tip, arrivals)
      and any boom in before.desk.heard { boom.runner == :boom and tip.foretells(boom) }
  }

  before.tips.stays_right(before.scene, scene)
}

// Whether the desk and the tipster have dealt with just these of a millisecond's arrivals.
spec fn has_reported(
  arrivals: [Arrival],
  before: Coverage,
  desk: Results,
  tips: Tipster,
  scene: Lake,
) -> Bool {
  desk.heard == before.desk.heard + arrivals
    and (every story in desk.stories { will_have_photo(story, before.archive, scene) })
    and (if desk.latest_scoop is some(scoop) { will_have_photo(scoop, before.archive, scene) })
    and tips.is_right(scene)
    and if before.tips.taken() is some(tip) and has_ping_of(tip, arrivals) {
      tips.taken() is none
        and desk.score.scoops == before.desk.score.scoops + 1
        and desk.latest_scoop is some(scoop)
        and tip.is_met_by(scoop.finish)
    } else {
      tips == before.tips
        and desk.score.scoops == before.desk.score.scoops
        and desk.latest_scoop == before.desk.latest_scoop
    }
}

spec fn has_ping_of(tip: Tip, arrivals: [Arrival]) -> Bool {
  any ping in arrivals { ping.runner == :ping and tip.foretells(ping) }
}

// The winner's negative is either in the archive, or is this lake, which is about to be.
spec fn will_have_photo(story: Story, archive: Darkroom, scene: Lake) -> Bool {
  story.finish.first.time == scene.time or archive.has_negative_at(story.finish.first.time)
}

proof fn true_stories_have_no_family_upset(desk: Results, heard: [Arrival]) {
  require logbook.pings_beat_their_booms(heard) and logbook.none_finishes_twice(heard)
  require every arrival in desk.heard { heard.has(arrival) }
  claim has_no_family_upset(desk.stories)

  // Both of a story's runners were heard, so they came in the lake's order.
  logbook.own_ping_is_earlier(heard)
}
