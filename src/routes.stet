// Finds every place that a vehicle can be driven to, and a tidy way to each.
import ./ferry { Kind, Parked, Space, lane_count, ramp_row }
import ./rules { is_clear_drive, may_stand, may_step }
import ./steering

// The drive to each place that the nose can get to.
pub type Drives = Map<Space, List<Space>>

pub fn find_drives(parked: [Parked], kind: Kind) -> Drives {
  // Every drive that's found is clear, and no place that a clear drive leads to is missed.
  claim are_clear(parked, kind, result)
  claim every drive: List<Space>, end: Space {
    if is_clear_drive(parked, kind, drive, end) { result.has(end) }
  }

  var drives = Drives(), pending = List<Space>()
  for lane in 0..lane_count {
    invariant are_clear(parked, kind, drives)
    invariant every start: Space {
      if start.lane < lane and is_start(parked, kind, start) { drives.has(start) }
    }

    if steering.can_stand(parked, kind, lane, ramp_row) {
      start = Space { lane, row: ramp_row }
      drives[start] = [start]
      pending.push(start)
    }
  }

  var done = 0
  while done < pending.size {
    // Each drive is a clear one with one more step. Every place found is queued, so when the queue
    // runs out, no step leads anywhere new.
    invariant are_clear(parked, kind, drives)
    invariant every place: Space { drives.has(place) == pending.has(place) }
    invariant every start: Space {
      if is_start(parked, kind, start) { drives.has(start) }
    }

    invariant every at in 0..done { is_explored(parked, kind, drives, pending[at]) }

    explore(parked, kind, pending[done], edit drives, edit pending)
    done += 1
  }

  prove every drive: List<Space>, end: Space {
    if is_clear_drive(parked, kind, drive, end) { drives.has(end) }
  } by {
    misses_nothing(parked, kind, drives, drive, end)
  }

  drives
}

// Tries each step from `from`. A place is queued again when a tidier drive to it turns up.
fn explore(
  parked: [Parked],
  kind: Kind,
  from: Space,
  edit drives: Drives,
  edit pending: List<Space>,
) {
  proved require are_clear(parked, kind, drives) and drives.has(from)
  proved require every place: Space { drives.has(place) == pending.has(place) }

  claim are_clear(parked, kind, drives) and is_explored(parked, kind, drives, from)
  claim every place: Space { drives.has(place) == pending.has(place) }
  claim every place: Space {
    if (old drives).has(place) { drives.has(place) }
  }

  claim pending.size >= old pending.size
  claim every at in 0..old pending.size { pending[at] == (old pending)[at] }

  so_far = drives.get(from) else panic("a place is queued only once it has a drive")
  for to in next_places(parked, kind, from) {
    drive = so_far + [to]
    if drives.get(to) is some(known) and effort(known) <= effort(drive) { continue }
    drives[to] = drive
    pending.push(to)
  }
}

fn next_places(parked: [Parked], kind: Kind, from: Space) -> List<Space> {
  claim every to: Space { result.has(to) == may_step(parked, kind, from, to) }

  var nearby = List<Space>()
  if from.row > 0 {
    nearby.push(Space { lane: from.lane, row: from.row - 1 })
    if from.lane > 0 {
      nearby.push(Space { lane: from.lane - 1, row: from.row - 1 })
    }

    if from.lane < lane_count - 1 {
      nearby.push(Space { lane: from.lane + 1, row: from.row - 1 })
    }
  }

  if from.row < ramp_row { nearby.push(Space { lane: from.lane, row: from.row + 1 }) }
  nearby.filter(to => steering.can_step(parked, kind, from, to))
}

// The tidiest drive has the fewest lane changes, and then the fewest steps.
fn effort(drive: [Space]) -> (Int, Int) {
  var lane_changes = 0
  for at in 1..drive.size { lane_changes += Int(drive[at].lane != drive[at - 1].lane) }
  (lane_changes, drive.size)
}

pub spec fn are_clear(parked: [Parked], kind: Kind, drives: Drives) -> Bool {
  every end, drive in drives { is_clear_drive(parked, kind, drive, end) }
}

spec fn is_start(parked: [Parked], kind: Kind, place: Space) -> Bool {
  place.row == ramp_row and may_stand(parked, kind, place.lane, place.row)
}

spec fn is_explored(parked: [Parked], kind: Kind, drives: Drives, from: Space) -> Bool {
  every to: Space {
    if may_step(parked, kind, from, to) { drives.has(to) }
  }
}

// A set of places that holds the ramp, and that no step leads out of, holds every drive's end.
proof fn misses_nothing(parked: [Parked], kind: Kind, drives: Drives, drive: [Space], end: Space) {
  require every start: Space {
    if is_start(parked, kind, start) { drives.has(start) }
  }

  require every from: Space {
    if drives.has(from) { is_explored(parked, kind, drives, from) }
  }

  claim if is_clear_drive(parked, kind, drive, end) { drives.has(end) }

  if drive.size > 1 {
    misses_nothing(parked, kind, drives, drive[..drive.size - 1], drive[drive.size - 2])
  }
}
