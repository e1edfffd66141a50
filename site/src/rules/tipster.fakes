// A tipster who's offering a test's own tip, and will rehearse it in the next millisecond.
pub fn offering(tip: Tip, time: Int) -> Tipster {
  Tipster { status: :offering(Prospect { tip, sure_until: time }) }
}
