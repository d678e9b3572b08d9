// Last Car Aboard: a packing duel on a ferry deck.
import ./ferry { Kind }

fn main() {
  for kind in Kind.all {
    Console.print("{kind.name}: {kind.length} squares, ${kind.fare}")
  }
}
