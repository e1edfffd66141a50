// The words for each photo finish. They may be breathless, but they have to be true.
import ./gazetteer { place, seconds }
import ./rules/ice { Runner }
import ./rules/judge { PhotoFinish }
import ./rules/results { Story }

// A margin of up to this many milliseconds is a story in itself.
const whisker = 25

type Angle =
  | dead_heat
  | same_crack
  | by_a_whisker(winner: Runner)
  | from_nearer(winner: Runner)
  | from_farther(winner: Runner)

fn angle(finish: PhotoFinish) -> Angle {
  winner = finish.winner() else return :dead_heat
  if finish.first.crack == finish.second.crack { return :same_crack }
  if finish.margin() <= whisker { return :by_a_whisker(winner) }
  if finish.first.distance() < finish.second.distance() { return :from_nearer(winner) }
  :from_farther(winner)
}

// Each names the winner before the loser.
fn headlines(story_angle: Angle) -> List<Text> {
  match story_angle {
    :dead_heat => ["Dead heat! Judges send for a bigger lens", "Inseparable! Lake demands a rerun"]
    :same_crack => [
      "Family feud! Ping shakes off its own boom",
      "Ping wins the sibling sprint, as ever!",
      "Born together! Ping won’t wait for twin boom",
    ]
    :by_a_whisker(:ping) => [
      "Ping by a snowflake! Boom inconsolable",
      "Gasps! Ping takes it by one dot",
      "Ping by a whisker! Timekeeper has to sit down",
    ]
    :by_a_whisker(:boom) => [
      "Boom by a bobble! Ping demands a recount",
      "Bedlam! Boom wins it by a belly",
      "Boom by a breath! Cocoa spilled in the stands",
    ]
    :from_nearer(:ping) => [
      "Ambush! Ping pounces on weary boom",
      "Heartbreak! Ping mugs boom at the line",
      "Ping out of nowhere! Boom came all that way",
      "Cheek! Late ping steals boom’s big moment",
      "Ping takes the short cut! Boom cries foul",
      "Zip! Doorstep ping spoils boom’s parade",
    ]
    :from_nearer(:boom) => [
      "Upset! Boom waddles home ahead of ping",
      "Local boom stuns out-of-town ping!",
      "Boom holds on! Ping runs out of lake",
      "Hats in the air! Boom beats the speedster",
      "Slow and low! Boom leaves ping speechless",
      "Sensation! Boom makes home ice count",
      "Boom does it! Pike said to be astonished",
    ]
    :from_farther(:ping) => [
      "What a kick! Ping runs down flagging boom",
      "Ping from the clouds! Boom caught napping",
      "Pipped! Ping snatches it from gallant boom",
      "Ping hits the high note! Boom left flat",
      "Daylight robbery! Ping flies past at the last",
      "Scorcher! Ping reels in lumbering boom",
      "Ping goes the long way and still wins!",
    ]
    :from_farther(:boom) => [
      "Marathon boom outlasts upstart ping!",
      "Early bird! Boom’s long plod pays off",
      "Epic! Boom left first, and it was just enough",
      "Boom goes the distance! Ping can’t believe it",
      "Grit! Old boom staggers in ahead of ping",
      "Boom’s head start holds! Ping rues its lie-in",
    ]
  }
}

// Going by the story's number means that no headline appears twice running.
pub fn headline(story: Story) -> Text {
  choices = headlines(angle(story.finish))
  choices[story.number.floor_mod(choices.size)]
}

pub fn name(runner: Runner) -> Text {
  match runner {
    :ping => "Ping"
    :boom => "Boom"
  }
}

pub fn verdict(finish: PhotoFinish) -> Text {
  winner = finish.winner() else return "Dead heat"
  "{name(winner)} by {seconds(finish.margin())}"
}

// A sentence for each runner, with the winner's first.
pub fn report(finish: PhotoFinish) -> List<Text> {
  [finish.first, finish.second].map(run => {
    (length, time) = (gazetteer.meters(run.distance()), seconds(run.running_time()))
    "{name(run.runner)} ran {length} from {place(run.origin)} in {time}."
  })
}
