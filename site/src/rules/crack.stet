// One crack, and the race between its two waves. Times are in milliseconds.
import ./course { Distance, Point, meter }
import ./ice { Runner, Thickness, least_gain, speed }
import ./listener { longest_approach }

// No crack fires nearer to the listener than this. It leaves the ping time to pull clear, so that
// even a listener who skates straight at the crack can't meet both waves in one stride.
pub const clearance = 32 * meter

// `front` is the radius of the wave's leading edge. The picture draws it there, and the wave is
// home from the first time that edge reaches the listener. It's outrun from the first time that the
// listener gets ahead of it again.
pub data Wave { front: Int = 0, is_home: Bool = false, time_home: Int = 0, is_outrun: Bool = false }

pub type Crack {
  pub readonly number: Int,
  pub readonly origin: Point,
  pub readonly to_listener: Distance,
  pub readonly age: Int = 0,
  pub readonly ping: Wave = Wave {},
  pub readonly boom: Wave = Wave {},
}
  claim if @boom.is_home { @ping.is_home }
  // No wave has passed the listener unheard.
  claim @ping.is_home or @ping.front < @to_listener
  claim @boom.is_home or @boom.front < @to_listener
  // A wave that's heading for the listener is outrun just if it has already finished.
  claim if @ping.front < @to_listener { @ping.is_outrun == @ping.is_home }
  claim if @boom.front < @to_listener { @boom.is_outrun == @boom.is_home }
  // Together these show that the waves are far apart by the time the listener can meet one.
  claim @age >= 0 and @ping.front - @boom.front >= least_gain * @age
  claim @to_listener - @boom.front >= clearance - (longest_approach + ice.fastest_boom) * @age

pub fn Crack.new(number: Int, origin: Point, to_listener: Distance) -> Crack {
  proved require to_listener >= clearance

  Crack { number, origin, to_listener }
}

pub fn Crack.wave(self, runner: Runner) -> Wave {
  match runner {
    :ping => @ping
    :boom => @boom
  }
}

// Whether this is the same race as `earlier`, a millisecond on.
pub spec fn Crack.follows(self, earlier: Crack, thickness: Thickness) -> Bool {
  @number == earlier.number
    and @origin == earlier.origin
    and @age == earlier.age + 1
    and @ping.front == earlier.ping.front + speed(:ping, thickness)
    and @boom.front == earlier.boom.front + speed(:boom, thickness)
}

// Runs both waves for a millisecond, and returns the one that reached the listener, if either did.
pub fn Crack.run(edit self, thickness: Thickness, to_listener: Distance) -> Runner? {
  proved require to_listener >= @to_listener - longest_approach

  // The ping's lead only ever grows, and its boom comes home in a later millisecond.
  claim @ping.front - @boom.front > old @ping.front - old @boom.front
  claim if result == :boom { old @ping.is_home }

  claim @follows(old self, thickness)

  // A wave is reported exactly when its front first reaches the listener.
  claim every runner: Runner {
    (result == runner)
      == (not (old self).wave(runner).is_home and @wave(runner).front >= to_listener)
  }

  claim every runner: Runner {
    @wave(runner).is_home == ((old self).wave(runner).is_home or result == runner)
  }

  // Only getting ahead of a finished wave outruns it, and that's never undone.
  claim every runner: Runner {
    @wave(runner).is_outrun
      == ((old self).wave(runner).is_outrun
        or ((old self).wave(runner).is_home and @wave(runner).front < to_listener))
  }

  // This is why the lead grows.
  proof ice.ping_gains_on_boom(thickness)

  @age += 1
  @to_listener = to_listener
  has_ping_arrived = @ping.run(speed(:ping, thickness), to_listener)
  has_boom_arrived = @boom.run(speed(:boom, thickness), to_listener)
  if has_ping_arrived { :ping } else if has_boom_arrived { :boom } else { none }
}

// Returns whether this step brought the wave home.
fn Wave.run(edit self, step: Int, to_listener: Distance) -> Bool {
  @front += step
  if @is_home {
    @time_home += 1
    if @front < to_listener { @is_outrun = true }
    return false
  }

  @is_home = @front >= to_listener
  @is_home
}
