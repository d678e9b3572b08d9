import ./samples { at, obstacles }

// The squares that the nose passes over, after the ramp.
fn drive_to(deck: Str, kind: Kind, space: Str) -> Text? {
  drive = try find_drives(obstacles(deck), kind).get(at(space))
  drive[1..].map(place => place.name()).join(" ")
}

test "a drive goes straight where it can" {
  expect drive_to("", :car, "D10") == "D14 D13 D12 D11 D10"
}

test "a drive steers round what's in the way" {
  expect drive_to("car B13, car C13, car D13", :car, "D9") == "E14 E13 E12 E11 E10 D9"
}

test "a longer drive is chosen if it has fewer lane changes" {
  // By way of lane F it's two steps shorter, with one lane change more.
  expect drive_to("car D9, car C12, car C8, car F3, car E9", :car, "D5")
    == "B14 B13 B12 B11 B10 B9 B8 B7 B6 C5 D4 D5"
}

// The search tries short drives first, so the drives that it finds seldom show this.
test "of two drives with as many lane changes, the one with fewer steps is tidier" {
  direct = ["C6", "D5"].map(name => at(name))
  overshooting = ["C6", "C5", "D4", "D5"].map(name => at(name))
  expect effort(direct) < effort(overshooting)
}

test "a van can reverse into the stern corner, and a trailer can't" {
  expect drive_to("", :van, "A12") == "B14 B13 B12 A11 A12"
  expect drive_to("trailer E1", :trailer, "A9") is not none
  expect drive_to("trailer E1", :trailer, "A10") is none
}

test "a van seals off the lane ahead of it" {
  expect drive_to("trailer B1, trailer E1", :car, "A1") is not none
  expect drive_to("trailer B1, trailer E1, van A5", :car, "A1") is none
}

test "a gap that a car can turn into is too short for a van" {
  deck = "car B1, car B6, car A6, trailer F1"
  expect drive_to(deck, :car, "B3") is not none
  expect drive_to(deck, :van, "B3") is none
}

test "there's no drive through a lane where the deck would tip too far" {
  // The trailer can stand in D, but the only way past the cars is B, which is too far to port.
  deck = "car C13, car D13, car E13, van A1"
  expect steering.can_stand(obstacles(deck), :trailer, 3, 0)
  expect drive_to(deck, :trailer, "D1") is none
  expect drive_to(deck, :car, "D1") is not none
}

test "with the tilt limit ignored, only what's parked can stop a drive" {
  tipping = obstacles("car C13, car D13, car E13, van A1")
  expect find_drives(tipping, :trailer, :ignored).has(at("D1"))

  sealed = obstacles("trailer B1, trailer E1, van A5")
  expect not find_drives(sealed, :car, :ignored).has(at("A1"))
}
