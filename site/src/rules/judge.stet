// The judge times each wave as it reaches the listener, and calls the close results.
import ./course { Point }
import ./ice { Runner }

// A ping and a boom that arrive within this many milliseconds make a photo finish.
pub const widest_margin = 200

pub data Arrival {
  runner: Runner,
  crack: Int,
  origin: Point,
  finish_line: Point,
  fired_at: Int,
  time: Int,
}

pub fn Arrival.distance(self) -> Int { course.distance(@origin, @finish_line) }

pub fn Arrival.running_time(self) -> Int { @time - @fired_at }

// The proofs' own account of a photo finish, which shares neither the judge's code nor its limit.
pub spec fn are_close(first: Arrival, second: Arrival) -> Bool {
  first.runner != second.runner and 0 <= second.time - first.time <= 200
}

pub type Pair = (Arrival, Arrival)

pub spec fn pairs_completed(earlier: [Arrival], arrival: Arrival) -> [Pair] {
  earlier.filter(rival => are_close(rival, arrival)).map(rival => (rival, arrival))
}

// In a dead heat, `first` is only the one that the judge wrote down first.
pub type PhotoFinish { pub readonly first: Arrival, pub readonly second: Arrival }
  claim @first.runner != @second.runner
  claim 0 <= @second.time - @first.time <= widest_margin

pub fn PhotoFinish.between(first: Arrival, second: Arrival) -> PhotoFinish? {
  if first.runner == second.runner { return none }
  if not (0 <= second.time - first.time <= widest_margin) { return none }
  PhotoFinish { first, second }
}

pub spec fn PhotoFinish.pair(self) -> Pair { (@first, @second) }

pub fn PhotoFinish.margin(self) -> Int { @second.time - @first.time }

// There's none in a dead heat.
pub fn PhotoFinish.winner(self) -> Runner? {
  claim (result == :ping) == (@arrival(:ping).time < @arrival(:boom).time)
  claim (result == :boom) == (@arrival(:boom).time < @arrival(:ping).time)

  if @margin() == 0 { none } else { @first.runner }
}

pub fn PhotoFinish.arrival(self, runner: Runner) -> Arrival {
  claim result.runner == runner and (result == @first or result == @second)

  if @first.runner == runner { @first } else { @second }
}

pub type Judge { pub readonly recent: List<Arrival> = [] }

pub fn Judge.new() -> Judge { Judge {} }

// Returns the photo finishes that this arrival completes.
pub fn Judge.record(edit self, arrival: Arrival) -> List<PhotoFinish> {
  // No result is made up or missed. Each is called once, in the order that the rivals arrived.
  claim result.map(finish => finish.pair()) == pairs_completed(old @recent, arrival)

  // It forgets only those that are too old to be in another.
  claim @recent
    == (old @recent).filter(rival => arrival.time - rival.time <= widest_margin) + [arrival]

  finishes = @recent.filter_map(rival => PhotoFinish.between(rival, arrival))
  @recent.retain(rival => arrival.time - rival.time <= widest_margin)
  @recent.push(arrival)
  finishes
}
