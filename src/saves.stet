// Games that are kept as files in the working folder.
import io
import ./history { History }
import ./record

pub const name_rule = "A name is 1 to 32 letters, digits or hyphens."

// A name as it's typed, in either case.
pub type Spelling = Text
  where 1 <= it.size <= 32 and it.bytes.all(c => c is 'a'..='z' | 'A'..='Z' | '0'..='9' | '-')

// Saves are always in lower case.
pub type Name = Spelling where it.bytes.all(c => c is not 'A'..='Z')

pub fn parse_name(word: Str) -> Name? { Name.of(word.lower_ascii()) }

// Only a save that you ask for `anyway` may lose what's in the file.
pub type Mode = careful | anyway

pub type WouldLose {}

pub fn save(name: Name, history: History, mode: Mode) {
  claim never uses files except [read, io.save]
  claim before io.save(_, contents, _) { contents == record.text(history).bytes }
  claim succeeds == (io.save returned _)

  // A careful save loses nothing of the game that was in the file, and nothing else holds one back.
  claim before io.save(_, _, _) { mode is :anyway or has_nothing_to_lose(name, history) }
  claim (io.save called) == (mode is :anyway or has_nothing_to_lose(name, history))

  // The file that's written is the one that was looked at.
  claim before io.save(file, _, _) { file == path(name) }

  if mode is :careful and would_lose(name, history) { fail WouldLose {} }
  io.save(path(name), record.text(history))
}

// It fails if the file can't be read. One that wouldn't load may be someone's draft, so it counts.
fn would_lose(name: Name, history: History) -> Bool {
  found = read_if_there(name) catch record.Fault(_) { return true }
  found is some(kept) and not history.continues(kept)
}

// Whether the file turned out to be missing, or to have only what's in `history` too.
spec fn has_nothing_to_lose(name: Name, history: History) -> Bool {
  read(name) failed io.Error { reason: :missing, .. }
    or any read(seen) returned kept { seen == name and history.includes(kept) }
}

pub data NotLoaded { name: Spelling, reason: Text }

pub fn load(typed: Spelling) -> History {
  claim never uses files except [read]

  // The name as it's typed is tried only if there's no file in lower case, and no other name is.
  claim before read(name) {
    name == typed.lower_ascii()
      or (name == typed and read(typed.lower_ascii()) failed io.Error { reason: :missing, .. })
  }

  // No name is tried twice.
  claim before read(name) { read(name) never called }

  claim if succeeds {
    any read returned kept { identical(result, kept) }
  }

  lower: Spelling = typed.lower_ascii()
  if load_exactly(lower) is some(history) { return history }
  if typed != lower and load_exactly(typed) is some(history) { return history }
  fail NotLoaded { name: lower, reason: "no such file or folder" }
}

// Tries just this spelling. It returns none if there's no such file.
fn load_exactly(name: Spelling) -> History? {
  read_if_there(name) catch e {
    reason = match e {
      io.Error(error) => "{error.reason}"
      record.Fault(fault) => fault.text()
    }

    fail NotLoaded { name, reason }
  }
}

// Only a missing file gives none. One that's bad or can't be read is still a failure.
fn read_if_there(name: Spelling) -> History? {
  read(name) catch io.Error { reason: :missing, .. } { none }
}

fn read(name: Spelling) -> History {
  claim never uses files except [files.read]
  claim before io.read(file, _) { file == path(name) }
  claim before record.parse(written) {
    any io.read returned bytes { written == bytes.utf8_lossy() }
  }

  claim if succeeds {
    any record.parse returned parsed { identical(result, parsed) }
  }

  // Reading a named pipe could wait forever.
  file = path(name)
  if io.stat(file) is some(found) and found.kind is not :file | :folder {
    fail io.error(file, :not_file)
  }

  // A byte that isn't UTF-8 spoils only its own line, so the first bad line can still be named.
  record.parse(io.read(file).utf8_lossy())
}

fn path(name: Spelling) -> Path { "./{name}.ferry" }

test "a name is 1 to 32 ASCII letters, digits or hyphens, in lower case" {
  expect parse_name("Late-1") == "late-1"
  for name in ["-", "0", "z".repeat(32)] { expect parse_name(name) == name }
  for name in ["", "z".repeat(33), "../x", "a.ferry", "a_b", "a b", "é"] {
    expect parse_name(name) is none
  }
}
