import ./samples { at, obstacles }

fn loaded(list: Str) -> Deck {
  var deck = Deck {}
  for vehicle in obstacles(list) { deck.park(vehicle.kind, :you, vehicle.space) }
  deck
}

fn obstacle(list: Str, kind: Kind, space: Str) -> Obstacle? {
  var deck = loaded(list)
  deck.park(kind, :you, at(space)) catch reason { return reason }
  none
}

test "an empty deck is loaded from the bow, where the weight allows" {
  expect Deck {}.spaces(:car).map(space => space.name()).join(" ") == "A1 B1 C1 D1 E1 F1"
  expect Deck {}.spaces(:trailer).map(space => space.name()).join(" ") == "B1 C1 D1 E1"
}

test "a vehicle is lashed by a side or an end, and not by a corner" {
  deck = "bus C1, van D4"
  expect obstacle(deck, :car, each("D2", "D7", "E3", "E6", "C6", "B4")) is none
  expect obstacle(deck, :car, each("E7", "C7", "B5", "D8", "E2")) == :not_lashed
}

test "each refusal has its reason" {
  expect obstacle("", :bus, "C12") == :overhangs
  expect obstacle("bus C1", :car, "C4") == :taken(:bus, at("C1"))
  expect obstacle("", :bus, "A1") == :tips(-12)
  expect obstacle("car D1", :trailer, "E1") == :tips(11)
  expect obstacle("trailer E1, trailer B1, van A5", :car, "A1") == :sealed_off
  expect obstacle("bus D1, van E4", :car, "E1") == :tips_on_the_way
}
