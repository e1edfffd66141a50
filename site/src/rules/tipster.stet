// The paper's tipster, who only ever looks at the lake. Times are in milliseconds.
import ./lake { Lake }
import ./rehearsal
import ./scout
import ./tip { Tip }

const shortest_offer = 2000

// The work is done a piece at a time, so that no frame has much of it.
const study_interval = 16
const scouting_interval = 80

// A tip can take this long to rehearse, if it frees ice that the listener is holding back.
const longest_study = 1000

// The gap after an offer, so that a late press doesn't take the next one unread.
const breather = 400

// The tip works if it's taken at any time up to `sure_until`.
pub data Prospect { tip: Tip, sure_until: Int }

pub type Status = studying | offering(Prospect)

pub type Tipster {
  pub readonly status: Status = :studying,
  // One that's still being rehearsed.
  prospect: Prospect? = none,
  next_study: Int = 0,
}

pub fn Tipster.new() -> Tipster { Tipster {} }

pub fn Tipster.offer(self) -> Tip? {
  if @status is :offering(prospect) { prospect.tip } else { none }
}

// The reader has changed the race, so nothing that was worked out can be trusted.
pub fn Tipster.start_over(edit self, time: Int) {
  @status = :studying
  @prospect = none
  @next_study = time + breather
}

// Catches up with a lake that has moved on by a millisecond.
pub fn Tipster.watch(edit self, lake: Lake) {
  match @status {
    :offering(prospect) => if lake.time > prospect.sure_until { @renew(lake, prospect.tip) }
    :studying => if lake.time >= @next_study { @study(lake) }
  }
}

fn Tipster.renew(edit self, lake: Lake, tip: Tip) {
  match rehearsal.sure_until(lake, tip, lake.time) {
    some(sure_until) => @status = :offering(Prospect { tip, sure_until })
    none => @start_over(lake.time)
  }
}

fn Tipster.study(edit self, lake: Lake) {
  @next_study = lake.time + study_interval
  if lake.is_sun_held or lake.listener.at != lake.listener.goal { return }
  if @prospect.take() is some(prospect) {
    from = max(prospect.sure_until + 1, lake.time)
    sure_until = rehearsal.sure_until(lake, prospect.tip, from) else return
    further = Prospect { tip: prospect.tip, sure_until }
    if sure_until >= lake.time + shortest_offer {
      @status = :offering(further)
    } else {
      @prospect = further
    }
  } else if scout.likely_tip(lake, shortest_offer + longest_study) is some(tip) {
    @prospect = Prospect { tip, sure_until: lake.time - 1 }
  } else {
    @next_study = lake.time + scouting_interval
  }
}
