// The paper's tipster, who only ever looks at the lake. Times are in milliseconds.
import ./ice { Runner }
import ./lake { Lake }
import ./proofs/form_book { is_running, is_sure }
import ./rehearsal
import ./scout
import ./tip { Tip }

const shortest_offer = 2000

// The work is done a piece at a time, so that no frame has much of it.
const study_interval = 16
const scouting_interval = 80

// A tip can take this long to rehearse, if it frees ice that the listener is holding back.
const longest_study = 1000

// The gap after an offer, so that a late press doesn't take the next one unread.
const breather = 400

// The news of a taken tip's end has the line to itself for this long.
const reading_time = 4000

// The tip works if it's taken at any time up to `sure_until`.
pub data Prospect { tip: Tip, sure_until: Int }

pub type Reason = listener_sent | sun_pushed | sun_held | ice_changed | pistol_fired | switched_off

// The last two stand until the next offer.
pub type Status = studying | offering(Prospect) | taken(Tip) | came_in(Tip) | called_off(Reason)

pub type Tipster {
  pub readonly is_on: Bool = true,
  pub readonly status: Status = :studying,
  // One that's still being rehearsed.
  prospect: Prospect? = none,
  next_study: Int = 0,
}
  claim @is_on or (@status is not :offering(_) and @status is not :taken(_))
  claim @prospect is none or (@status is not :offering(_) and @status is not :taken(_))

spec fn Prospect.is_right(self, lake: Lake) -> Bool {
  @sure_until < lake.time or is_sure(lake, @tip, lake.time, @sure_until)
}

// Whether all that's been taken, offered or worked out will come true on this lake.
pub spec fn Tipster.is_right(self, lake: Lake) -> Bool {
  (if @prospect is some(prospect) { prospect.is_right(lake) })
    and (if @status is :offering(offered) { offered.is_right(lake) })
    and (if @status is :taken(tip) { is_running(lake, tip) })
}

// A millisecond changes nothing, since each of the two waves keeps its form.
pub proof fn Tipster.stays_right(self, before: Lake, after: Lake) {
  require @is_right(before) and after.follows(before)
  claim @is_right(after)

  if @prospect is some(prospect) { prospect.stays_right(before, after) }
  if @status is :offering(offered) { offered.stays_right(before, after) }

  // A taken tip's listener has no time left to wait, for either wave.
  if @status is :taken(tip) {
    form_book.form_holds(before, after, tip, :boom, 0)
    form_book.form_holds(before, after, tip, :ping, 0)
  }
}

proof fn Prospect.stays_right(self, before: Lake, after: Lake) {
  require @is_right(before) and after.follows(before)
  claim @is_right(after)

  // Each wave keeps its form, whenever the listener is to be sent.
  prove every sent_at in after.time..=@sure_until {
    every runner: Runner {
      form_book.is_on_form(after, @tip, runner, sent_at - after.time)
    }
  } by {
    form_book.form_holds(before, after, @tip, :boom, sent_at - before.time)
    form_book.form_holds(before, after, @tip, :ping, sent_at - before.time)
  }
}

pub fn Tipster.new() -> Tipster { Tipster {} }

pub fn Tipster.offer(self) -> Tip? {
  if @status is :offering(prospect) { prospect.tip } else { none }
}

pub fn Tipster.taken(self) -> Tip? {
  if @status is :taken(tip) { tip } else { none }
}

// The tip that has a mark and a countdown.
pub fn Tipster.marked(self) -> Tip? {
  if @status is :taken(tip) { tip } else { @offer() }
}

// Takes the tip that's on offer, and returns it.
pub fn Tipster.accept(edit self) -> Tip? {
  tip = try @offer()
  @status = :taken(tip)
  tip
}

pub fn Tipster.celebrate(edit self, time: Int) {
  claim if (old self).taken() is not none { @marked() is none and @prospect is none }

  tip = @taken() else return
  @status = :came_in(tip)
  @next_study = time + reading_time
}

// Drops whatever has been taken, offered or worked out.
pub fn Tipster.call_off(edit self, reason: Reason, time: Int) {
  @prospect = none
  @next_study = max(@next_study, time + if @status is :taken(_) { reading_time } else { breather })
  match @status {
    :taken(_) => @status = :called_off(reason)
    :offering(_) => @status = :studying
    else => {}
  }
}

pub fn Tipster.switch(edit self, is_on: Bool, time: Int) {
  if is_on == @is_on { return }

  // Older news goes, so that the line agrees with the switch.
  if @status is not :taken(_) { @status = :studying }
  @call_off(:switched_off, time)
  @is_on = is_on
  if is_on { @next_study = time }
}

// Catches up with a lake that has moved on by a millisecond.
pub fn Tipster.watch(edit self, lake: Lake) {
  proved require @is_right(lake)

  claim @is_right(lake) and @taken() == (old self).taken()
  claim if @status is :offering(offered) { lake.time <= offered.sure_until }

  // A new offer is good for two seconds, and none goes early or gives way to another.
  claim if @status is :offering(offered) {
    offered.tip == (old self).offer()
      or ((old self).offer() is none and offered.sure_until >= lake.time + 2000)
  }

  claim if old @status is :offering(offered) and lake.time <= offered.sure_until {
    @status == old @status
  }

  match @status {
    :offering(prospect) => if lake.time > prospect.sure_until { @renew(lake, prospect.tip) }
    :taken(_) => {}
    else => if @is_on and lake.time >= @next_study { @study(lake) }
  }
}

fn Tipster.renew(edit self, lake: Lake, tip: Tip) {
  proved require @status is :offering(_)

  if rehearsal.sure_until(lake, tip, lake.time) is some(sure_until) {
    @status = :offering(Prospect { tip, sure_until })
  } else {
    @status = :studying
    @next_study = lake.time + breather
  }
}

fn Tipster.study(edit self, lake: Lake) {
  proved require @is_on and @marked() is none

  @next_study = lake.time + study_interval
  if lake.is_sun_held or lake.listener.at != lake.listener.goal { return }
  if @prospect.take() is some(prospect) {
    from = max(prospect.sure_until + 1, lake.time)
    sure_until = rehearsal.sure_until(lake, prospect.tip, from) else return
    further = Prospect { tip: prospect.tip, sure_until }
    if sure_until >= lake.time + shortest_offer {
      @status = :offering(further)
    } else {
      @prospect = further
    }
  } else if scout.likely_tip(lake, shortest_offer + longest_study) is some(tip) {
    @prospect = Prospect { tip, sure_until: lake.time - 1 }
  } else {
    @next_study = lake.time + scouting_interval
  }
}
