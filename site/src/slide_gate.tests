fn gate_with_finger() -> SlideGate {
  var gate = SlideGate()
  gate.land(1, 100.0, 50.0)
  expect not gate.admit(30)
  gate
}

test "a finger's latest slide is held back until that finger is accepted" {
  var gate = gate_with_finger()
  expect not gate.admit(31)
  expect gate.accept(1) == 31 and not gate.is_undecided(1)
  expect gate.admit(32)
}

test "a finger that scrolls has its slides dropped until it leaves the screen" {
  var gate = gate_with_finger()
  gate.lose(1)
  expect not gate.admit(31)
  gate.end_touch()
  expect gate.admit(32)
  gate.land(2, 100.0, 50.0)
  expect gate.accept(2) is none
}

test "the mouse and the keys act at once, even while a finger is undecided or scrolling" {
  var gate = gate_with_finger()
  if each(true, false) { gate.lose(1) }
  gate.open()
  expect gate.admit(31)
}

test "when one of two fingers taps or scrolls and then lifts, the other is still held back" {
  var gate = gate_with_finger()
  gate.land(2, 140.0, 50.0)
  if each(true, false) { expect gate.accept(1) == 30 } else { gate.lose(1) }
  gate.end_touch()
  expect not gate.admit(31)
  expect gate.accept(2) == 31
}

test "a drag is sideways once it's over 15 pixels across, and more across than up or down" {
  (across, down, motion) = each(
    (15.0, 4.0, Motion.still),
    (0.0, -5.0, Motion.creeping),
    (-16.0, 15.0, Motion.sideways),
    (16.0, 16.0, Motion.creeping),
  )

  var gate = gate_with_finger()
  expect gate.follow(1, 100.0 + across, 50.0 + down) == motion
  expect gate.follow(2, 100.0 + across, 50.0 + down) is none
}
