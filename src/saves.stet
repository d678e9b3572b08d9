// Games that are kept as files in the working folder.
import io
import ./history { History }
import ./record

pub const name_rule = "A name is 1 to 32 letters, digits or hyphens."

pub type Name = Text
  where 1 <= it.size <= 32 and it.bytes.all(c => c is 'a'..='z' | '0'..='9' | '-')

pub fn parse_name(word: Str) -> Name? { Name.of(word.lower_ascii()) }

pub fn save(name: Name, history: History) {
  claim before io.save(_, contents, _) { contents == record.text(history).bytes }
  claim succeeds == (io.save returned _)

  io.save("./{name}.ferry", record.text(history))
}

test "a name is 1 to 32 ASCII letters, digits or hyphens, in lower case" {
  expect parse_name("Late-1") == "late-1"
  for name in ["-", "0", "z".repeat(32)] { expect parse_name(name) == name }
  for name in ["", "z".repeat(33), "../x", "a.ferry", "a_b", "a b", "é"] {
    expect parse_name(name) is none
  }
}
