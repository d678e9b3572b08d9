import system { FakeStdin }
import ./ferry { Space }
import ./history { Setup }

// Standard output as it is in a pipe or a file, which gets what's printed only at a flush.
type Pipe { held: Text = "", delivered: List<Text> = [] }

Pipe is Console {
  fn print(edit self, text: Str) { @held.add("{text}\n") }
  forward line
}

Pipe is Stdout {
  fn flush(edit self) -> Stdout.flush {
    @delivered.push(replace(edit @held, ""))
    :done
  }

  forward write, write_unbuffered
}

with Console, Stdout = Pipe {}, Stdin = FakeStdin.new("car A1\n")

test "your move and its deck reach a pipe before the computer has moved" {
  run(History(Setup { seed: 7, level: :easy, first: :you }))

  var after_yours = game.deal(7, :you)
  after_yours.park(:car, Space { lane: 0, row: 0 })
  expect Console.delivered.any(text => text.ends_with("{picture.after_turn(after_yours)}\n"))
}
