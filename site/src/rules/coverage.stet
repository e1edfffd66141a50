// The lake together with the paper's record of it. Only `tick` moves either on, so the page can't
// lose an arrival on its way to the judge, or slip in one of its own.
import ./course { Point }
import ./darkroom { Darkroom, Evidence }
import ./proofs/form_book { sent_by_hand }
import ./ice { Runner, Thickness }
import ./judge { Arrival, PhotoFinish, widest_margin }
import ./lake { Lake }
import ./proofs/logbook
import ./results { Results, Story }
import ./sun { Sun }
import ./tip { Tip }
import ./tipster { Tipster }

pub type Coverage {
  pub readonly scene: Lake,
  pub readonly desk: Results = Results(),
  pub readonly tips: Tipster = Tipster(),
  archive: Darkroom = Darkroom(),
  opened_at: Int,
}
  // The desk has been given just what the listener has heard since the page opened.
  claim @desk.heard == @scene.heard.filter(arrival => arrival.time > @opened_at)
  claim @opened_at <= @scene.time
  // The paper never has a boom beating or tying with its own ping.
  claim has_no_family_upset(@desk.stories)
  // There's a true negative of each winner, and of each arrival that may yet turn out to be one.
  claim every story in @desk.stories { @archive.has_negative_at(story.finish.first.time) }
  claim if @desk.latest_scoop is some(scoop) { @archive.has_negative_at(scoop.finish.first.time) }
  claim every arrival in @desk.heard {
    if @scene.time - arrival.time <= widest_margin { @archive.has_negative_at(arrival.time) }
  }
  claim every negative in @archive.negatives { is_from_the_past_of(negative, @scene) }
  // A tip that's on offer works if it's taken now, and one that's taken is yet to fall due.
  claim @tips.is_right(@scene)
  claim if @tips.status is :offering(offered) { @scene.time <= offered.sure_until }
  claim if @tips.taken() is some(tip) { @opened_at < tip.boom.time and @scene.time < tip.ping.time }

spec fn has_no_family_upset(stories: [Story]) -> Bool {
  every story in stories {
    if story.finish.first.crack == story.finish.second.crack {
      story.finish.first.runner == :ping and story.finish.first.time < story.finish.second.time
    }
  }
}

// Whether the negative has heard only what this lake has, and shows each arrival of its own time.
spec fn is_from_the_past_of(negative: Lake, scene: Lake) -> Bool {
  negative.time <= scene.time
    and every arrival in negative.heard { scene.heard.has(arrival) }
    and every arrival in scene.heard {
      if arrival.time == negative.time { negative.shows(arrival) }
    }
}

// Whether the result is an upset, at the spot and the times that the tip gave.
spec fn is_as_tipped(finish: PhotoFinish, tip: Tip) -> Bool {
  (boom, ping) = finish.pair()
  (boom.runner, boom.time, boom.finish_line) == (Runner.boom, tip.boom.time, tip.spot)
    and (ping.runner, ping.time, ping.finish_line) == (Runner.ping, tip.ping.time, tip.spot)
    and boom.time < ping.time
    and 2 * ((ping.distance() + 500) / 1000) >= 3 * ((boom.distance() + 500) / 1000)
}

spec fn ticked_alone(scene: Lake) -> Lake {
  var later = scene
  _ = later.tick()
  later
}

// Whether the results are untouched, and any tip has gone just if it should have.
spec fn Coverage.only_calls_off(self, before: Coverage, should: Bool) -> Bool {
  identical(@desk, before.desk)
    and @tips.taken() == (if should { none } else { before.tips.taken() })
    and @tips.offer() == (if should { none } else { before.tips.offer() })
}

pub fn Coverage.new(take scene: Lake) -> Coverage { Coverage { opened_at: scene.time, scene } }

pub fn Coverage.set_thickness(edit self, to: Thickness) {
  claim @only_calls_off(old self, to != old @scene.thickness)

  if to != @scene.thickness { @tips.call_off(:ice_changed, @scene.time) }
  @scene.thickness = to
}

pub fn Coverage.push_sun(edit self, to: Sun) {
  claim @only_calls_off(old self, true)

  @tips.call_off(:sun_pushed, @scene.time)
  @scene.sun = to
}

pub fn Coverage.hold_sun(edit self, is_held: Bool) {
  claim @only_calls_off(old self, is_held)

  if is_held { @tips.call_off(:sun_held, @scene.time) }
  @scene.is_sun_held = is_held
}

pub fn Coverage.call_listener(edit self, goal: Point) {
  claim identical(@scene, sent_by_hand(old @scene, goal))
  claim @only_calls_off(old self, @scene.listener.goal != old @scene.listener.goal)

  if course.nearest_on_course(goal) != @scene.listener.goal {
    @tips.call_off(:listener_sent, @scene.time)
  }

  @scene.call_listener(goal)
}

// A shot may take away one of a tip's cracks, or move one that's yet to come.
pub fn Coverage.fire_by_hand(edit self, place: Point) {
  spec has_cross = (old @scene).crosses().has(place)
  claim if has_cross {
    @scene.has_one_more_crack(old @scene, place)
  } else {
    identical(self, old self)
  }

  claim @only_calls_off(old self, has_cross)

  if @scene.fire_by_hand(place) { @tips.call_off(:pistol_fired, @scene.time) }
}

pub fn Coverage.take_tip(edit self) {
  // To the lake, this is just like sending the listener by hand.
  claim identical(@desk, old @desk) and @tips.taken() == (old @tips).marked()
  claim match (old @tips).offer() {
    some(offered) => identical(@scene, sent_by_hand(old @scene, offered.spot))
    none => identical(@scene, old @scene)
  }

  proof if @tips.status is :offering(offered) {
    form_book.sure_tip_runs_once_taken(@scene, offered.tip, offered.sure_until)
  }

  tip = @tips.accept() else return
  @scene.call_listener(tip.spot)
}

pub fn Coverage.switch_tips(edit self, is_on: Bool) {
  claim identical(@scene, old @scene) and @tips.is_on == is_on
  claim @only_calls_off(old self, not is_on)

  @tips.switch(is_on, @scene.time)
}

pub fn Coverage.evidence(self, story: Story) -> Evidence? {
  // Each story in the margin has a photo, with the winner at the listener and the loser short.
  spec winner = story.finish.first
  spec rival = story.finish.second
  claim if @desk.stories.has(story) or story == @desk.latest_scoop {
    result is some(photo)
      and photo.story == story
      and photo.lake.shows(winner)
      and if rival.time == winner.time { photo.lake.shows(rival) } else { photo.lake.awaits(rival) }
  }

  // A rival that had already reached the listener in the negative would have finished twice.
  proof logbook.own_ping_is_earlier(@scene.heard)
  @archive.evidence(story)
}

// Moves on by a millisecond, and returns the waves that reached the listener in it.
pub fn Coverage.tick(edit self) -> List<Arrival> {
  claim @scene.time == old @scene.time + 1
  claim @scene.heard == old @scene.heard + result and @desk.heard == old @desk.heard + result

  // The lake goes on just as it would with no tipster.
  claim identical(@scene, ticked_alone(old @scene))

  // A taken tip runs until the millisecond that it names, and is then the one new scoop.
  spec taken = (old @tips).taken()
  spec is_due = taken is some(tip) and tip.ping.time == old @scene.time + 1
  claim @tips.taken() == if is_due { none } else { taken }
  claim @desk.score.scoops == old @desk.score.scoops + if is_due { 1 } else { 0 }
  claim if is_due {
    taken is some(tip) and @desk.latest_scoop is some(scoop) and is_as_tipped(scoop.finish, tip)
  } else {
    @desk.latest_scoop == old @desk.latest_scoop
  }

  // A new offer is sure for two seconds, and stands for as long as it's sure.
  claim if @tips.status is :offering(offered) and offered.tip != (old @tips).offer() {
    offered.sure_until >= @scene.time + 2000
  }

  claim if old @tips.status is :offering(offered) and @scene.time <= offered.sure_until {
    @tips.status == old @tips.status
  }

  arrivals = @scene.tick()
  proof @tips.stays_right(old @scene, @scene)
  prove if taken is some(tip) and is_due {
    (any boom in old @desk.heard { boom.runner == :boom and tip.foretells(boom) })
      and any ping in arrivals { ping.runner == :ping and tip.foretells(ping) }
  }

  prove is_from_the_past_of(@scene, @scene)
  prove every negative in @archive.negatives { is_from_the_past_of(negative, @scene) }
  for done, arrival in arrivals {
    invariant @desk.heard == old @desk.heard + arrivals[..done]
    invariant every story in @desk.stories {
      story.finish.first.time == @scene.time or @archive.has_negative_at(story.finish.first.time)
    }

    invariant if @desk.latest_scoop is some(scoop) {
      scoop.finish.first.time == @scene.time or @archive.has_negative_at(scoop.finish.first.time)
    }

    spec has_scooped = taken is some(tip)
      and any ping in arrivals[..done] { ping.runner == :ping and tip.foretells(ping) }

    invariant @tips.is_right(@scene) and @tips.taken() == if has_scooped { none } else { taken }
    invariant @desk.score.scoops == old @desk.score.scoops + if has_scooped { 1 } else { 0 }
    invariant if has_scooped {
      taken is some(tip) and @desk.latest_scoop is some(scoop) and tip.is_met_by(scoop.finish)
    } else {
      @desk.latest_scoop == old @desk.latest_scoop
    }

    has_come_in = @desk.record(arrival, @scene.sun.minute(), taken: @tips.taken())
    prove if has_come_in { @tips.taken() is not none }
    if has_come_in { @tips.celebrate(@scene.time) }
  }

  proof true_stories_have_no_family_upset(@desk, @scene.heard)
  if not arrivals.is_empty() { @archive.keep(@scene, @desk.in_margin()) }
  @tips.watch(@scene)
  arrivals
}

proof fn true_stories_have_no_family_upset(desk: Results, heard: [Arrival]) {
  require logbook.pings_beat_their_booms(heard) and logbook.none_finishes_twice(heard)
  require every arrival in desk.heard { heard.has(arrival) }
  claim has_no_family_upset(desk.stories)

  // Both of a story's runners were heard, so they came in the lake's order.
  logbook.own_ping_is_earlier(heard)
}
