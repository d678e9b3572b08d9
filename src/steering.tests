import ./samples { at, obstacles }

fn steps(deck: Str, kind: Kind, from: Str, to: Str) -> Bool {
  can_step(obstacles(deck), kind, at(from), at(to))
}

test "a step is one row, and never sideways or backward across lanes" {
  expect steps("", :car, "C5", each("C4", "C6", "B4", "D4"))
  expect not steps("", :car, "C5", each("C5", "C3", "B5", "D6", "A4"))
}

test "a trailer can't reverse" {
  expect steps("", :trailer, "C5", "C4")
  expect not steps("", :trailer, "C5", "C6")
}

test "a lane change needs both lanes clear, for the vehicle's length and one row more" {
  expect steps("car C2, car D2, car D9", :bus, "C5", "D4")
  expect not steps(each("car C3", "car D3", "car D8"), :bus, "C5", "D4")
}

test "the outer lanes have no ramp, so the tail has to be aboard first" {
  expect steps("", :van, "B12", "A11")
  expect not steps("", :van, "B13", "A12")
}

test "the deck may tip right up to its limit, and a counterweight makes more room" {
  expect can_stand([], :trailer, 1, 0) and can_stand([], :trailer, 4, 0)
  expect not can_stand(obstacles("car C1"), :trailer, 1, 0)
  expect not can_stand(obstacles("car D1"), :trailer, 4, 0)
  expect not can_stand([], :bus, 0, 0)
  expect can_stand(obstacles("car E1"), :bus, 0, 0)
}
