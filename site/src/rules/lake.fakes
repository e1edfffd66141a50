// The same lake without one crack, so that a test can tell which dots that crack has changed.
pub fn without_crack(lake: Lake, number: Int) -> Lake {
  Lake { ..lake, cracks: lake.cracks.filter(crack => crack.number != number) }
}
