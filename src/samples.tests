// Short ways for tests to write squares and decks.
import ./ferry { Kind, Parked, Space, parse_space }

pub fn at(name: Str) -> Space { parse_space(name) else panic("{name} isn't a square") }

// Reads a list such as "car A1, bus C2". It checks no rule, so it can set up any obstacle.
pub fn obstacles(list: Str) -> List<Parked> {
  list.split(',').filter(item => not item.is_blank()).map(item => {
    (word, some(square)) = item.trim().cut(' ') else panic("expected a vehicle and a square")
    kind = Kind.from_name(word) else panic("{word} isn't a vehicle")
    Parked { kind, owner: :you, space: at(square), drive: [] }
  })
}
