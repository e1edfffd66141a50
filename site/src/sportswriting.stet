// The words for each photo finish. They may be breathless, but they have to be true.
import ./gazetteer { place, seconds }
import ./rules/course { is_half_as_far_again, whole_meters }
import ./rules/ice { Runner }
import ./rules/judge { PhotoFinish }
import ./rules/results { Story }

// A margin of up to this many milliseconds is a story in itself.
const whisker = 25

// In meters, as they're printed under the strip.
const short_run = 150
const long_run = 300

type Angle =
  | dead_heat
  | same_crack
  | by_a_whisker(winner: Runner)
  | from_nearer(winner: Runner)
  | from_farther(winner: Runner)

fn angle(finish: PhotoFinish) -> Angle {
  winner = finish.winner() else return :dead_heat
  if finish.first.crack == finish.second.crack { return :same_crack }
  if finish.margin() <= whisker { return :by_a_whisker(winner) }
  if finish.first.distance() < finish.second.distance() { return :from_nearer(winner) }
  :from_farther(winner)
}

// What a headline may say about the two runs.
type Distances {
  // They differ enough to speak of.
  is_uneven: Bool,
  // The shorter may be called short.
  is_short: Bool,
  // The longer may be called long.
  is_long: Bool,
}

fn distances_earned(finish: PhotoFinish) -> Distances {
  (first, second) = (finish.first.distance(), finish.second.distance())
  (shorter, longer) = (min(first, second), max(first, second))
  is_uneven = is_half_as_far_again(longer, shorter)
  Distances {
    is_uneven,
    is_short: is_uneven and whole_meters(shorter) <= short_run,
    is_long: is_uneven and whole_meters(longer) >= long_run,
  }
}

// Each names the winner before the loser. Words that a race hasn't earned give way to plainer ones,
// so that each headline keeps its place in its list.
fn headlines(finish: PhotoFinish) -> List<Text> {
  Distances { is_uneven, is_short, is_long } = distances_earned(finish)
  has_winner_left_last = finish.first.fired_at > finish.second.fired_at

  // The loser's crack may have fired only after the winner was home.
  is_chase = finish.second.fired_at < finish.first.time
  match angle(finish) {
    :dead_heat => ["Dead heat! Judges send for a bigger lens", "Inseparable! Lake demands a rerun"]
    :same_crack => [
      "Family feud! Ping shakes off its own boom",
      "Ping wins the sibling sprint, as ever!",
      "Born together! Ping won’t wait for twin boom",
    ]
    :by_a_whisker(:ping) => [
      "Ping by a snowflake! Boom inconsolable",
      "Gasps! Ping takes it by one dot",
      "Ping by a whisker! Timekeeper has to sit down",
    ]
    :by_a_whisker(:boom) => [
      "Boom by a bobble! Ping demands a recount",
      "Bedlam! Boom wins it by a belly",
      "Boom by a breath! Cocoa spilled in the stands",
    ]
    :from_nearer(:ping) => [
      "Ambush! Ping pounces on {if is_long { "weary" } else { "unwary" }} boom",
      "Heartbreak! Ping mugs boom at the line",
      "Ping out of nowhere! Boom {if is_long { "came all that way" } else { "never saw it coming" }}",
      "Cheek! {if has_winner_left_last { "Late" } else { "Saucy" }} ping steals boom’s big moment",
      "Ping {if is_short { "takes the short cut" } else { "nips in first" }}! Boom cries foul",
      "Zip! {if is_short { "Doorstep" } else { "Dashing" }} ping spoils boom’s parade",
    ]
    :from_nearer(:boom) => [
      "{if is_uneven { "Upset" } else { "Shock" }}! Boom waddles home ahead of ping",
      "{if is_short { "Local" } else { "Plucky" }} boom stuns "
        + "{if is_long { "out-of-town" } else { "red-hot" }} ping!",
      "Boom holds on! Ping runs out of {if is_long { "lake" } else { "time" }}",
      "Hats in the air! Boom beats the speedster",
      "Slow and low! Boom leaves ping speechless",
      "Sensation! Boom {if is_short { "makes home ice count" } else { "tears up the form book" }}",
      "Boom does it! Pike said to be astonished",
    ]
    :from_farther(:ping) => [
      "What a kick! Ping {if is_chase { "runs down flagging" } else { "gets the jump on" }} boom",
      "Ping {if is_long { "from the clouds" } else { "like lightning" }}! Boom caught napping",
      "Pipped! Ping snatches it from gallant boom",
      "Ping hits the high note! Boom left flat",
      "Daylight robbery! Ping {if is_chase { "flies past at the last" } else { "pockets the prize" }}",
      "Scorcher! Ping {if is_chase { "reels in lumbering" } else { "too hot for" }} boom",
      "Ping {if is_long { "goes the long way and still wins" } else { "keeps its cool and wins" }}!",
    ]
    :from_farther(:boom) => [
      "{if is_long { "Marathon" } else { "Stubborn" }} boom outlasts upstart ping!",
      "Early bird! Boom’s {if is_long { "long" } else { "steady" }} plod pays off",
      "{if is_long { "Epic" } else { "Phew" }}! Boom left first, and it was just enough",
      "Boom {if is_long { "goes the distance" } else { "digs in" }}! Ping can’t believe it",
      "Grit! Old boom staggers in ahead of ping",
      "Boom’s head start holds! Ping rues its lie-in",
    ]
  }
}

// Going by the story's number means that no headline appears twice running.
pub fn headline(story: Story) -> Text {
  choices = headlines(story.finish)
  choices[story.number.floor_mod(choices.size)]
}

pub fn name(runner: Runner) -> Text {
  match runner {
    :ping => "Ping"
    :boom => "Boom"
  }
}

pub fn verdict(finish: PhotoFinish) -> Text {
  winner = finish.winner() else return "Dead heat"
  "{name(winner)} by {seconds(finish.margin())}"
}

// A sentence for each runner, with the winner's first.
pub fn report(finish: PhotoFinish) -> List<Text> {
  [finish.first, finish.second].map(run => {
    (length, time) = (gazetteer.meters(run.distance()), seconds(run.running_time()))
    "{name(run.runner)} ran {length} from {place(run.origin)} in {time}."
  })
}
