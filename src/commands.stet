// What a line from the player asks for.
import ./ferry { Kind, Space, parse_space }
import ./saves

pub type Command =
  | park(Kind, Space)
  | show_spaces(Kind)
  | pass
  | undo
  | swap
  | save(saves.Name?, saves.Mode)  // none if the name is bad or missing
  | moves
  | hint
  | help
  | quit

pub fn parse(line: Str) -> Command? {
  lower = line.lower_ascii()
  match lower.words().list() {
    ["pass"] => :pass
    ["undo"] => :undo
    ["swap"] => :swap
    ["save", name] => :save(saves.parse_name(name), :careful)
    ["save", name, "anyway"] => :save(saves.parse_name(name), :anyway)
    ["save", ..] => :save(none, :careful)
    ["moves"] => :moves
    ["hint"] => :hint
    ["help"] => :help
    ["quit"] => :quit
    [vehicle] => :show_spaces(try parse_kind(vehicle))
    [vehicle, square] => :park(try parse_kind(vehicle), try parse_space(square))
    else => none
  }
}

pub fn Command.works_after_sailing(self) -> Bool {
  self is :undo | :swap | :save(_, _) | :moves | :help | :quit
}

// The picture has room for only three letters, so a trailer answers to those too.
fn parse_kind(word: Str) -> Kind? {
  if word == "trl" { :trailer } else { Kind.from_name(word) }
}

test "case and spacing don't matter" {
  expect parse(each("bus C10", " BUS\tc10 ")) == :park(:bus, Space { lane: 2, row: 9 })
  expect parse(each("trailer", "trl")) == :show_spaces(:trailer)
  expect parse("Pass") == :pass
}

test "anyway counts only as the one word after a save's name" {
  expect parse(each("save p anyway", " SAVE  P\tAnyway ")) == :save("p", :anyway)
  expect parse("save anyway") == :save("anyway", :careful)
  expect parse("save anyway anyway") == :save("anyway", :anyway)
  expect parse(each("save anyway p", "save p anyways", "save p anyway now", "save ../p anyway"))
    is some(:save(none, _))
}

test "anything else isn't a command" {
  expect parse(each("", "boat C1", "bus G1", "bus C15", "bus C1 now", "C1", "pass bus")) is none
}

test "no line makes the parser panic" (line: Text) { _ = parse(line) }
