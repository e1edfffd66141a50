// The lake together with the paper's record of it. Only `tick` moves either on, so the page can't
// lose an arrival on its way to the judge, or slip in one of its own.
import ./course { Point }
import ./darkroom { Darkroom, Evidence }
import ./ice { Runner, Thickness }
import ./judge { Arrival, PhotoFinish, widest_margin }
import ./lake { Lake }
import ./proofs/form_book { sent_by_hand }
import ./proofs/logbook
import ./results { Results, Story }
import ./sun { Sun }
import ./tip { Tip }
import ./tipster { Tipster }

part proofs/coverage

pub type Coverage {
  pub readonly scene: Lake,
  pub readonly desk: Results = Results(),
  pub readonly tips: Tipster = Tipster(),
  archive: Darkroom = Darkroom(),
  opened_at: Int,
}
  // The desk has been given just what the listener has heard since the page opened.
  claim @desk.heard == @scene.heard.filter(arrival => arrival.time > @opened_at)
  claim @opened_at <= @scene.time
  // The paper never has a boom beating or tying with its own ping.
  claim has_no_family_upset(@desk.stories)
  // There's a true negative of each winner, and of each arrival that may yet turn out to be one.
  claim every story in @desk.stories { @archive.has_negative_at(story.finish.first.time) }
  claim if @desk.latest_scoop is some(scoop) { @archive.has_negative_at(scoop.finish.first.time) }
  claim every arrival in @desk.heard {
    if @scene.time - arrival.time <= widest_margin { @archive.has_negative_at(arrival.time) }
  }
  claim every negative in @archive.negatives { is_from_the_past_of(negative, @scene) }
  // A tip that's on offer works if it's taken now, and one that's taken is yet to fall due.
  claim @tips.is_right(@scene)
  claim if @tips.status is :offering(offered) { @scene.time <= offered.sure_until }
  claim if @tips.taken() is some(tip) { @opened_at < tip.boom.time and @scene.time < tip.ping.time }

pub fn Coverage.new(take scene: Lake) -> Coverage { Coverage { opened_at: scene.time, scene } }

pub fn Coverage.set_thickness(edit self, to: Thickness) {
  claim @only_calls_off(old self, to != old @scene.thickness)

  if to != @scene.thickness { @tips.call_off(:ice_changed, @scene.time) }
  @scene.thickness = to
}

pub fn Coverage.push_sun(edit self, to: Sun) {
  claim @only_calls_off(old self, true)

  @tips.call_off(:sun_pushed, @scene.time)
  @scene.sun = to
}

pub fn Coverage.hold_sun(edit self, is_held: Bool) {
  claim @only_calls_off(old self, is_held)

  if is_held { @tips.call_off(:sun_held, @scene.time) }
  @scene.is_sun_held = is_held
}

pub fn Coverage.call_listener(edit self, goal: Point) {
  claim identical(@scene, sent_by_hand(old @scene, goal))
  claim @only_calls_off(old self, @scene.listener.goal != old @scene.listener.goal)

  if course.nearest_on_course(goal) != @scene.listener.goal {
    @tips.call_off(:listener_sent, @scene.time)
  }

  @scene.call_listener(goal)
}

// A shot may take away one of a tip's cracks, or move one that's yet to come.
pub fn Coverage.fire_by_hand(edit self, place: Point) {
  spec has_cross = (old @scene).crosses().has(place)
  claim if has_cross {
    @scene.has_one_more_crack(old @scene, place)
  } else {
    identical(self, old self)
  }

  claim @only_calls_off(old self, has_cross)

  if @scene.fire_by_hand(place) { @tips.call_off(:pistol_fired, @scene.time) }
}

pub fn Coverage.take_tip(edit self) {
  // To the lake, this is just like sending the listener by hand.
  claim identical(@desk, old @desk) and @tips.taken() == (old @tips).marked()
  claim match (old @tips).offer() {
    some(offered) => identical(@scene, sent_by_hand(old @scene, offered.spot))
    none => identical(@scene, old @scene)
  }

  proof if @tips.status is :offering(offered) {
    form_book.sure_tip_runs_once_taken(@scene, offered.tip, offered.sure_until)
  }

  tip = @tips.accept() else return
  @scene.call_listener(tip.spot)
}

pub fn Coverage.switch_tips(edit self, is_on: Bool) {
  claim identical(@scene, old @scene) and @tips.is_on == is_on
  claim @only_calls_off(old self, not is_on)

  @tips.switch(is_on, @scene.time)
}

pub fn Coverage.evidence(self, story: Story) -> Evidence? {
  // Each story in the margin has a photo, with the winner at the listener and the loser short.
  spec winner = story.finish.first
  spec rival = story.finish.second
  claim if @desk.stories.has(story) or story == @desk.latest_scoop {
    result is some(photo)
      and photo.story == story
      and photo.lake.shows(winner)
      and if rival.time == winner.time { photo.lake.shows(rival) } else { photo.lake.awaits(rival) }
  }

  // A rival that had already reached the listener in the negative would have finished twice.
  proof logbook.own_ping_is_earlier(@scene.heard)
  @archive.evidence(story)
}

// Moves on by a millisecond, and returns the waves that reached the listener in it.
pub fn Coverage.tick(edit self) -> List<Arrival> {
  claim @scene.time == old @scene.time + 1
  claim @scene.heard == old @scene.heard + result and @desk.heard == old @desk.heard + result
  claim @scoops_just_when_due(old self)
  claim @stands_by_offers(old self)

  // The lake goes on just as it would with no tipster.
  claim identical(@scene, ticked_alone(old @scene))

  arrivals = @scene.tick()
  proof survives_the_tick(old self, @scene, arrivals)
  for done, arrival in arrivals {
    invariant has_reported(arrivals[..done], old self, @desk, @tips, @scene)

    has_come_in = @desk.record(arrival, @scene.sun.minute(), taken: @tips.taken())
    if has_come_in { @tips.celebrate(@scene.time) }
  }

  proof true_stories_have_no_family_upset(@desk, @scene.heard)
  if not arrivals.is_empty() { @archive.keep(@scene, @desk.in_margin()) }
  @tips.watch(@scene)
  arrivals
}
