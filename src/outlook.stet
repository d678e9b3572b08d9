// A quick copy of the deck for looking ahead. Each lane is a set of rows, with row 0 as its lowest
// bit, so one shift moves a vehicle in every row at once. It only ranks the computer's choices,
// which come from the real deck, so a mistake here could weaken its play but not break a rule.
import ./ferry {
  Kind, Lane, Parked, Space, is_ramp_lane, lane_count, leverage, max_tilt, ramp_row, row_count,
}

pub type Rows = u32
pub type Squares = [Rows; lane_count]

pub type Outlook { taken: Squares = [0; lane_count], tilt: Int = 0 }

pub fn Outlook.new(parked: [Parked]) -> Outlook {
  var outlook = Outlook {}
  for vehicle in parked { outlook.park(vehicle.kind, vehicle.space) }
  outlook
}

pub fn Outlook.park(edit self, kind: Kind, space: Space) {
  @taken[space.lane] |= first_rows(kind.length) << space.row
  @tilt += kind.tonnes * leverage(space.lane)
}

// The legal spaces, as Deck.spaces gives them.
pub fn Outlook.spaces(self, kind: Kind) -> Squares {
  var spaces = @reachable(kind)
  for lane in 0..lane_count {
    spaces[lane] &= first_rows(row_count - kind.length + 1) & @lashed(kind, lane)
  }

  spaces
}

// Floods outward from the ramp, until a pass over the lanes finds nothing new.
fn Outlook.reachable(self, kind: Kind) -> Squares {
  var standing: Squares = [0; lane_count], reached: Squares = [0; lane_count]
  for lane in 0..lane_count {
    standing[lane] = @standing(kind, lane)
    reached[lane] = standing[lane] & (1 << ramp_row)
  }

  loop {
    // Rows are only ever added.
    decreases reached.sum(rows => Rows.max_value() - rows)

    before = reached
    for lane in 0..lane_count {
      invariant every at in 0..lane_count { reached[at] >= before[at] }

      var rows = reached[lane]
      if lane > 0 {
        rows |= change_lane(reached[lane - 1], standing[lane - 1], standing[lane])
      }

      if lane < lane_count - 1 {
        rows |= change_lane(reached[lane + 1], standing[lane + 1], standing[lane])
      }

      reached[lane] = drive_straight(rows, standing[lane], kind.can_reverse)
    }

    if reached == before { return reached }
  }
}

// The rows where the nose could be.
fn Outlook.standing(self, kind: Kind, lane: Lane) -> Rows {
  if (@tilt + kind.tonnes * leverage(lane)).abs() > max_tilt { return 0 }

  floor = first_rows(if is_ramp_lane(lane) { ramp_row + kind.length } else { row_count })
  ~any_under(~floor | @taken[lane], kind)
}

fn Outlook.lashed(self, kind: Kind, lane: Lane) -> Rows {
  port = if lane > 0 { @taken[lane - 1] } else { 0 }
  starboard = if lane < lane_count - 1 { @taken[lane + 1] } else { 0 }
  bow: Rows = 1
  bow | (@taken[lane] << 1) | (@taken[lane] >> kind.length) | any_under(port | starboard, kind)
}

fn change_lane(reached: Rows, standing_from: Rows, standing_to: Rows) -> Rows {
  ((reached & standing_to) >> 1) & standing_from & standing_to
}

// Spreads 1, 2, 4 and then 8 rows, which covers the deck's length.
fn drive_straight(start: Rows, standing: Rows, can_reverse: Bool) -> Rows {
  claim result >= start

  var rows = start, ahead = standing, behind = standing
  for distance in [1, 2, 4, 8] {
    rows |= (rows >> distance) & ahead
    ahead &= ahead >> distance
    if can_reverse {
      rows |= (rows <<% distance) & behind
      behind &= behind <<% distance
    }
  }

  rows
}

// The rows for the nose that would put one of `rows` under the vehicle.
fn any_under(rows: Rows, kind: Kind) -> Rows {
  var noses: Rows = 0
  for offset in 0..kind.length { noses |= rows >> offset }
  noses
}

fn first_rows(count: Int) -> Rows { (Rows(1) << count) - 1 }
