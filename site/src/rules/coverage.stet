// The lake together with the paper's record of it. Only `tick` moves either on, so the page can't
// lose an arrival on its way to the judge, or slip in one of its own.
import ./course { Point }
import ./darkroom { Darkroom, Evidence }
import ./ice { Thickness }
import ./judge { Arrival }
import ./lake { Lake }
import ./results { Results, Story }
import ./sun { Sun }

pub type Coverage {
  pub readonly scene: Lake,
  pub readonly desk: Results = Results(),
  archive: Darkroom = Darkroom(),
  opened_at: Int,
}
  // The desk has been given just what the listener has heard since the page opened.
  claim @desk.heard == @scene.heard.filter(arrival => arrival.time > @opened_at)
  claim @opened_at <= @scene.time
  // The paper never has a boom beating or tying with its own ping.
  claim every story in @desk.stories {
    if story.finish.first.crack == story.finish.second.crack {
      story.finish.first.runner == :ping and story.finish.first.time < story.finish.second.time
    }
  }

pub fn Coverage.new(take scene: Lake) -> Coverage { Coverage { opened_at: scene.time, scene } }

pub fn Coverage.set_thickness(edit self, to: Thickness) { @scene.thickness = to }

pub fn Coverage.push_sun(edit self, to: Sun) { @scene.sun = to }

pub fn Coverage.hold_sun(edit self, is_held: Bool) { @scene.is_sun_held = is_held }

pub fn Coverage.call_listener(edit self, goal: Point) { @scene.call_listener(goal) }

pub fn Coverage.evidence(self, story: Story) -> Evidence? { @archive.evidence(story) }

// Moves on by a millisecond, and returns the waves that reached the listener in it.
pub fn Coverage.tick(edit self) -> List<Arrival> {
  claim @scene.time == old @scene.time + 1
  claim @scene.heard == old @scene.heard + result and @desk.heard == old @desk.heard + result

  arrivals = @scene.tick()
  for done, arrival in arrivals {
    invariant @desk.heard == old @desk.heard + arrivals[..done]

    @desk.record(arrival, @scene.sun.minute())
  }

  if not arrivals.is_empty() { @archive.keep(@scene, @desk.stories) }
  arrivals
}
