// Last Car Aboard: a packing duel on a ferry deck.
import ./game
import ./picture

fn main() { Console.print(picture.after_turn(game.deal(1, :you))) }
