// Games that are kept as files in the working folder.
import io
import ./history { History }
import ./record

pub const name_rule = "A name is 1 to 32 letters, digits or hyphens."

pub type Name = Text
  where 1 <= it.size <= 32 and it.bytes.all(c => c is 'a'..='z' | '0'..='9' | '-')

pub fn parse_name(word: Str) -> Name? { Name.of(word.lower_ascii()) }

pub fn save(name: Name, history: History) {
  claim before io.save(_, contents, _) { contents == record.text(history).bytes }
  claim succeeds == (io.save returned _)

  // A save loses nothing of the game that was in the file.
  claim before io.save(_, _, _) { has_nothing_to_lose(name, history) }

  io.save(path(name), record.text(history))
}

// Whether the file turned out to be missing, or to have only what's in `history` too.
spec fn has_nothing_to_lose(name: Name, history: History) -> Bool {
  load(name) failed io.Error { reason: :missing, .. }
    or any load(loaded) returned kept { loaded == name and history.includes(kept) }
}

pub fn load(name: Name) -> History {
  claim never uses files except [files.read]
  claim before record.parse(written) {
    any io.read returned bytes { written == bytes.utf8_lossy() }
  }

  claim if succeeds {
    any record.parse returned parsed { identical(result, parsed) }
  }

  // Reading a named pipe could wait forever.
  file = path(name)
  if io.stat(file) is some(found) and found.kind is not :file | :folder {
    fail io.error(file, :not_file)
  }

  // A byte that isn't UTF-8 spoils only its own line, so the first bad line can still be named.
  record.parse(io.read(file).utf8_lossy())
}

fn path(name: Name) -> Path { "./{name}.ferry" }

test "a name is 1 to 32 ASCII letters, digits or hyphens, in lower case" {
  expect parse_name("Late-1") == "late-1"
  for name in ["-", "0", "z".repeat(32)] { expect parse_name(name) == name }
  for name in ["", "z".repeat(33), "../x", "a.ferry", "a_b", "a b", "é"] {
    expect parse_name(name) is none
  }
}
