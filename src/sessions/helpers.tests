// Runs the real main on a simulated machine, and picks apart what it prints.
import server/scenarios { run_command }
import /src/ferry { Deckhand, row_count }
import /src/game { Move }
import /src/main
import /src/words

pub const sailed_prompt = "Undo, swap, save or quit?\n"

pub fn with_machine(scene: fn()) { scenarios.run(main.main, autostart: false, scene) }

// All that a run prints. It has to succeed.
pub fn transcript(arguments: Str, input: Str) -> Text {
  result = run_command(arguments, input: input)
  expect result.exit_code == 0 and result.stderr == ""
  result.stdout
}

// What's printed before the first line is read, and then in answer to each line. "Your move?" is
// left out, but an answer keeps the prompt after sailing, so a test can tell which one was asked.
pub fn answers(arguments: Str, input: Str) -> List<Text> {
  transcript(arguments, input)
    .replace(sailed_prompt, "{sailed_prompt}Your move?\n")
    .split_text("Your move?\n")
    .map(answer => Text(answer))
}

// What's printed before the first picture.
pub fn opening(title: Str) -> Text { "LAST CAR ABOARD ({title})\n\n{words.welcome()}\n\n" }

pub fn pictures(output: Str) -> Int { output.count("_ bow _") }

pub fn last_picture(output: Str) -> Text {
  output.lines().last_items(row_count + 4).join("\n") + "\n"
}

// The lines that tell of a turn, up to the fare or the vehicle that's turned away.
pub fn turns_told(output: Str) -> List<Text> {
  output.lines().filter_map(line => {
    if line.cut_text(" for $") is (parking, some(_)) { return Text(parking) }
    if line.ends_with("turned away.") { Text(line.cut('.').0) } else { none }
  })
}

// The line that `turns_told` should give for this turn, where any pass is a forced one.
pub fn told(mover: Deckhand, move: Move) -> Text {
  match (mover, move) {
    (:you, :park(_)) => "You park a {command(move).replace(" ", " at ")}"
    (:computer, :park(_)) => "The computer parks a {command(move).replace(" ", " at ")}"
    (:you, :pass) => "Your front 3 have no space, so you pass"
    (:computer, :pass) => "The computer's front 3 have no space, so it passes"
  }
}

pub fn command(move: Move) -> Text {
  :park(placement) = move else return "pass"
  "{placement.kind.name} {placement.space.name()}"
}

pub const nothing_to_undo = "There's nothing to take back.\n"

pub fn saved(name: Str) -> Text { "Saved {name}.ferry. Go on later with --load {name}.\n" }

pub fn not_saved(name: Str) -> Text {
  "Not saved, as that would lose what's in {name}.ferry. To replace it, type: save {name} anyway\n"
}
