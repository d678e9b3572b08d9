import random
import ./deck { Deck }

fn listed(squares: Squares) -> List<Space> {
  var spaces = List<Space>()
  for row in 0..32 {
    for lane in 0..lane_count {
      if ((squares[lane] >> row) & 1) == 1 { spaces.push(Space { lane, row }) }
    }
  }

  spaces
}

// The two were written in different ways, so this checks the deck's rules as well.
test "the outlook finds the same spaces as the deck, from empty to full" {
  var rng = random.new(each(0..40)), deck = Deck()
  loop {
    var choices = List<(Kind, Space)>()
    for kind in Kind.all {
      spaces = deck.spaces(kind)
      expect listed(Outlook(deck.parked).spaces(kind)) == spaces
      for space in spaces { choices.push((kind, space)) }
    }

    (kind, space) = rng.choice(choices) else return
    deck.park(kind, :you, space)
  }
}
