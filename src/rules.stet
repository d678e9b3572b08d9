// The rules of the deck, stated a square at a time. Nothing here is built into the program: the
// other modules' claims are proved against it.
import ./ferry { Kind, Lane, Parked, Space, TiltLimit, leverage, max_tilt, ramp_row, row_count }

pub spec fn covers(kind: Kind, nose: Space, lane: Int, row: Int) -> Bool {
  lane == nose.lane and nose.row <= row < nose.row + kind.length
}

pub spec fn is_vacant(parked: [Parked], lane: Int, row: Int) -> Bool {
  every other in parked { not covers(other.kind, other.space, lane, row) }
}

pub spec fn tilt_of(parked: [Parked]) -> Int {
  parked.sum(vehicle => vehicle.kind.tonnes * leverage(vehicle.space.lane))
}

// A vehicle may be here for a moment: every square under it is vacant and is deck or ramp, and
// with its weight added the deck is within its limit, unless that's ignored.
pub spec fn may_stand(
  parked: [Parked],
  kind: Kind,
  lane: Lane,
  row: Int,
  limit: TiltLimit,
) -> Bool {
  (every under in row..row + kind.length { is_vacant(parked, lane, under) })
    and (row + kind.length <= row_count or 1 <= lane <= 4)
    and (limit is :ignored
      or -max_tilt <= tilt_of(parked) + kind.tonnes * leverage(lane) <= max_tilt)
}

// One row forward, one row back, or one row forward into the next lane. A lane change sweeps both
// lanes, from where the tail was to where the nose ends up.
pub spec fn may_step(
  parked: [Parked],
  kind: Kind,
  from: Space,
  to: Space,
  limit: TiltLimit,
) -> Bool {
  may_stand(parked, kind, to.lane, to.row, limit)
    and if to.lane == from.lane {
      to.row == from.row - 1 or (to.row == from.row + 1 and kind.can_reverse)
    } else {
      (to.lane == from.lane - 1 or to.lane == from.lane + 1)
        and to.row == from.row - 1
        and may_stand(parked, kind, from.lane, to.row, limit)
        and may_stand(parked, kind, to.lane, from.row, limit)
    }
}

pub spec fn is_clear_drive(
  parked: [Parked],
  kind: Kind,
  drive: [Space],
  end: Space,
  limit: TiltLimit,
) -> Bool {
  drive.size > 0
    and drive[0].row == ramp_row
    and may_stand(parked, kind, drive[0].lane, drive[0].row, limit)
    and (every at in 1..drive.size { may_step(parked, kind, drive[at - 1], drive[at], limit) })
    and drive[drive.size - 1] == end
}

pub spec fn has_drive(parked: [Parked], kind: Kind, space: Space, limit: TiltLimit) -> Bool {
  any drive: List<Space> { is_clear_drive(parked, kind, drive, space, limit) }
}

// A parked vehicle is lashed to the bow, or to a vehicle that's ahead, behind or alongside.
pub spec fn is_lashed(parked: [Parked], kind: Kind, space: Space) -> Bool {
  space.row == 0
    or not is_vacant(parked, space.lane, space.row - 1)
    or not is_vacant(parked, space.lane, space.row + kind.length)
    or any row in space.row..space.row + kind.length {
      not is_vacant(parked, space.lane - 1, row) or not is_vacant(parked, space.lane + 1, row)
    }
}

pub spec fn is_legal(parked: [Parked], kind: Kind, space: Space) -> Bool {
  space.row + kind.length <= row_count
    and is_lashed(parked, kind, space)
    and has_drive(parked, kind, space, :enforced)
}

pub spec fn lane_changes(drive: [Space]) -> Int {
  claim result >= 0

  if drive.size < 2 { return 0 }
  last = drive.size - 1
  lane_changes(drive[..last]) + Int(drive[last].lane != drive[last - 1].lane)
}

// Fewer lane changes are tidier, and then fewer steps.
pub spec fn is_as_tidy(drive: [Space], other: [Space]) -> Bool {
  lane_changes(drive) < lane_changes(other)
    or (lane_changes(drive) == lane_changes(other) and drive.size <= other.size)
}
