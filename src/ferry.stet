// The ferry's measurements, and the things that go on it. The bow is at row 0, and the ramp is
// behind the last row. Every vehicle points at the bow.

pub const lane_count = 6
pub const row_count = 14

// A drive starts with the vehicle's nose in this row, just off the deck.
pub const ramp_row = row_count

// How far the deck may tip to either side, in tonnes times lanes from the center line.
pub const max_tilt = 10

// Every real drive keeps to the limit. It's ignored only to find out whether it's what stops one.
pub type TiltLimit = enforced | ignored

pub type Lane = Int where 0 <= it < lane_count
pub type Row = Int where 0 <= it <= ramp_row
pub type Length = Int where 2 <= it <= 5
pub type Tonnes = Int where 1 <= it <= 5
pub type Fare = Int where 20 <= it <= 100

pub table Kind | length: Length | tonnes: Tonnes | fare: Fare | can_reverse: Bool {
  car          | 2              | 1              | 20         | true
  van          | 3              | 2              | 40         | true
  bus          | 4              | 4              | 70         | true
  trailer      | 5              | 5              | 100        | false
}

pub type Deckhand = you | computer

pub fn Deckhand.rival(self) -> Deckhand {
  claim result != self

  if self is :you { :computer } else { :you }
}

// The square under a vehicle's nose. The rest of the vehicle is behind it, in the same lane.
pub data Space { lane: Lane, row: Row }

// `drive` is each place that the nose passed through, from the ramp to `space`.
pub data Parked { kind: Kind, owner: Deckhand, space: Space, drive: List<Space> }

pub fn is_ramp_lane(lane: Lane) -> Bool { 1 <= lane <= 4 }

// How much one tonne in this lane tips the deck. Port, on the left, is negative.
pub table leverage(lane: Lane) -> Int {
  0 => -3
  1 => -2
  2 => -1
  3 => 1
  4 => 2
  5 => 3
}

pub fn lane_name(lane: Lane) -> Text { "{Char(u8(lane) + 'A')}" }

// People count rows from 1, so the port corner of the bow is A1.
pub fn Space.name(self) -> Text { "{lane_name(@lane)}{@row + 1}" }

// Reads the name of a square on the deck, in either case.
pub fn parse_space(name: Str) -> Space? {
  letter = try name.get(0)
  lane = try Lane.of(Int(letter.lower_ascii()) - Int('a'))
  number = try name.bytes[1..].parse_digits(10)
  if not (1 <= number <= row_count) { return none }
  Space { lane, row: Int(number) - 1 }
}

test "a square's name reads back" {
  space = Space { lane: each(0..lane_count), row: each(0..row_count) }
  expect parse_space(space.name()) == space
}

test "only squares on the deck have names" {
  expect parse_space("f14") == Space { lane: 5, row: 13 }
  expect parse_space(each("", "A", "A0", "A15", "G1", "1A", "A-1", "é1", "A99999999999999999999"))
    is none
}

// The claims take these numbers as given, so they're set beside README.md's here.
test "the vehicles and the lanes are as the rules give them" {
  expect Kind.all.map(kind => (kind.length, kind.tonnes, kind.fare))
    == [(2, 1, 20), (3, 2, 40), (4, 4, 70), (5, 5, 100)]
  expect Kind.all.filter(kind => not kind.can_reverse) == [:trailer]
  expect List.filled_by(lane_count, lane => leverage(lane)) == [-3, -2, -1, 1, 2, 3]
  expect (lane_count, row_count, max_tilt) == (6, 14, 10)
}
