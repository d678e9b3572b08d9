// Where a vehicle can stand, and which single steps it can take, among the parked ones.
import ./ferry {
  Kind, Lane, Parked, Row, Space, TiltLimit, is_ramp_lane, leverage, max_tilt, row_count,
}
import ./rules

pub fn tilt(parked: [Parked]) -> Int {
  claim result == rules.tilt_of(parked)

  parked.sum(vehicle => vehicle.kind.tonnes * leverage(vehicle.space.lane))
}

pub fn tilt_with(parked: [Parked], kind: Kind, lane: Lane) -> Int {
  tilt(parked) + kind.tonnes * leverage(lane)
}

// Whether a vehicle with its nose at this square would share a square with `other`.
pub fn overlaps(other: Parked, kind: Kind, lane: Lane, row: Row) -> Bool {
  other.space.lane == lane
    and other.space.row < row + kind.length
    and row < other.space.row + other.kind.length
}

pub fn is_on_deck(kind: Kind, row: Row) -> Bool { row + kind.length <= row_count }

pub fn can_stand(
  parked: [Parked],
  kind: Kind,
  lane: Lane,
  row: Row,
  limit: TiltLimit = :enforced,
) -> Bool {
  claim result == rules.may_stand(parked, kind, lane, row, limit)

  (is_on_deck(kind, row) or is_ramp_lane(lane))
    and not parked.any(other => overlaps(other, kind, lane, row))
    and (limit is :ignored or tilt_with(parked, kind, lane).abs() <= max_tilt)
}

pub fn can_step(
  parked: [Parked],
  kind: Kind,
  from: Space,
  to: Space,
  limit: TiltLimit = :enforced,
) -> Bool {
  claim result == rules.may_step(parked, kind, from, to, limit)

  is_possible = match (to.lane - from.lane, to.row - from.row) {
    (0, -1) => true
    (0, 1) => kind.can_reverse
    (-1, -1) | (1, -1) => can_stand(parked, kind, from.lane, to.row, limit)
      and can_stand(parked, kind, to.lane, from.row, limit)
    else => false
  }

  is_possible and can_stand(parked, kind, to.lane, to.row, limit)
}
