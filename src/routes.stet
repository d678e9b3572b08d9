// Finds every place that a vehicle can be driven to, and a tidy way to each.
import ./ferry { Kind, Parked, Space, TiltLimit, lane_count, ramp_row }
import ./rules { is_as_tidy, is_clear_drive, may_stand, may_step }
import ./steering

// The drive to each place that the nose can get to.
pub type Drives = Map<Space, List<Space>>

pub fn find_drives(parked: [Parked], kind: Kind, limit: TiltLimit = :enforced) -> Drives {
  // Every drive that's found is clear. No place that a clear drive leads to is missed, and no clear
  // drive to it is tidier than the one that's found.
  claim are_clear(parked, kind, result, limit)
  claim every drive: List<Space>, end: Space {
    if is_clear_drive(parked, kind, drive, end, limit) { does_as_well(result, end, drive) }
  }

  var drives = Drives(), pending = List<Space>()
  for lane in 0..lane_count {
    invariant are_clear(parked, kind, drives, limit)
    invariant every start: Space {
      if start.lane < lane and is_start(parked, kind, start, limit) {
        does_as_well(drives, start, [start])
      }
    }

    if steering.can_stand(parked, kind, lane, ramp_row, limit) {
      start = Space { lane, row: ramp_row }
      drives[start] = [start]
      pending.push(start)
    }
  }

  var done = 0
  while done < pending.size {
    decreases (
      place_count - drives.size,
      all_lane_changes(drives),
      all_steps(drives),
      pending.size - done,
    )

    // Each drive is a clear one with one more step. Every place found is queued, so when the queue
    // runs out, no step leads anywhere new.
    invariant are_clear(parked, kind, drives, limit)
    invariant every place: Space { drives.has(place) == pending.has(place) }
    invariant every start: Space {
      if is_start(parked, kind, start, limit) { does_as_well(drives, start, [start]) }
    }

    invariant every place: Space {
      pending[done..].has(place) or is_explored(parked, kind, drives, place, limit)
    }

    proof has_few_places(drives)
    explore(parked, kind, pending[done], edit drives, edit pending, limit)
    done += 1
  }

  prove every drive: List<Space>, end: Space {
    if is_clear_drive(parked, kind, drive, end, limit) { does_as_well(drives, end, drive) }
  } by {
    misses_nothing(parked, kind, drives, drive, end, limit)
  }

  drives
}

// Tries each step from `from`. A place is queued again when a tidier drive to it turns up.
fn explore(
  parked: [Parked],
  kind: Kind,
  from: Space,
  edit drives: Drives,
  edit pending: List<Space>,
  limit: TiltLimit,
) {
  proved require are_clear(parked, kind, drives, limit) and drives.has(from)
  proved require every place: Space { drives.has(place) == pending.has(place) }

  claim are_clear(parked, kind, drives, limit) and is_explored(parked, kind, drives, from, limit)
  claim every place: Space { drives.has(place) == pending.has(place) }

  // A drive only ever gets tidier, and its place is then queued.
  claim every place, drive in old drives { does_as_well(drives, place, drive) }
  claim every place: Space {
    drives.get(place) == (old drives).get(place) or pending[old pending.size..].has(place)
  }

  claim has_improved(drives, old drives)
    or (identical(drives, old drives) and pending.size == old pending.size)
  claim pending.size >= old pending.size
  claim every at in 0..old pending.size { pending[at] == (old pending)[at] }

  so_far = drives.get(from) else panic("a place is queued only once it has a drive")
  nearby = next_places(parked, kind, from, limit)
  for at, to in nearby {
    invariant drives.get(from) == so_far
    invariant has_improved(drives, old drives)
      or (identical(drives, old drives) and pending.size == old pending.size)
    invariant every tried in nearby[..at] { does_as_well(drives, tried, so_far + [tried]) }

    drive = so_far + [to]
    if drives.get(to) is some(known) and effort(known) <= effort(drive) { continue }
    drives[to] = drive
    pending.push(to)
  }
}

fn next_places(parked: [Parked], kind: Kind, from: Space, limit: TiltLimit) -> List<Space> {
  claim every to: Space { result.has(to) == may_step(parked, kind, from, to, limit) }

  var nearby = List<Space>()
  if from.row > 0 {
    nearby.push(Space { lane: from.lane, row: from.row - 1 })
    if from.lane > 0 {
      nearby.push(Space { lane: from.lane - 1, row: from.row - 1 })
    }

    if from.lane < lane_count - 1 {
      nearby.push(Space { lane: from.lane + 1, row: from.row - 1 })
    }
  }

  if from.row < ramp_row { nearby.push(Space { lane: from.lane, row: from.row + 1 }) }
  nearby.filter(to => steering.can_step(parked, kind, from, to, limit))
}

// The tidiest drive has the fewest lane changes, and then the fewest steps.
fn effort(drive: [Space]) -> (Int, Int) {
  claim result.0 == rules.lane_changes(drive) and result.1 == drive.size

  var lane_changes = 0
  for at in 1..drive.size { lane_changes += Int(drive[at].lane != drive[at - 1].lane) }
  (lane_changes, drive.size)
}

pub spec fn are_clear(parked: [Parked], kind: Kind, drives: Drives, limit: TiltLimit) -> Bool {
  every end, drive in drives { is_clear_drive(parked, kind, drive, end, limit) }
}

spec fn is_start(parked: [Parked], kind: Kind, place: Space, limit: TiltLimit) -> Bool {
  place.row == ramp_row and may_stand(parked, kind, place.lane, place.row, limit)
}

// There's a drive to `end` that's at least as tidy as this one.
pub spec fn does_as_well(drives: Drives, end: Space, drive: [Space]) -> Bool {
  drives.get(end) is some(known) and is_as_tidy(known, drive)
}

// No step from here leads anywhere new, or makes a tidier drive.
spec fn is_explored(
  parked: [Parked],
  kind: Kind,
  drives: Drives,
  from: Space,
  limit: TiltLimit,
) -> Bool {
  every to: Space {
    if drives.get(from) is some(so_far) and may_step(parked, kind, from, to, limit) {
      does_as_well(drives, to, so_far + [to])
    }
  }
}

// If the drives begin at the ramp, and no single step improves on them, then no whole drive does.
proof fn misses_nothing(
  parked: [Parked],
  kind: Kind,
  drives: Drives,
  drive: [Space],
  end: Space,
  limit: TiltLimit,
) {
  require are_clear(parked, kind, drives, limit)
  require every start: Space {
    if is_start(parked, kind, start, limit) { does_as_well(drives, start, [start]) }
  }

  require every from: Space { is_explored(parked, kind, drives, from, limit) }

  claim if is_clear_drive(parked, kind, drive, end, limit) { does_as_well(drives, end, drive) }

  if drive.size > 1 {
    misses_nothing(parked, kind, drives, drive[..drive.size - 1], drive[drive.size - 2], limit)
  }
}

const place_count = lane_count * (ramp_row + 1)

spec fn all_lane_changes(drives: Drives) -> Int {
  drives.values().sum(drive => rules.lane_changes(drive))
}

spec fn all_steps(drives: Drives) -> Int { drives.values().sum(drive => drive.size) }

// A new place was found, or else a drive got tidier. Neither can go on forever.
spec fn has_improved(drives: Drives, before: Drives) -> Bool {
  drives.size > before.size
    or (drives.size == before.size and all_lane_changes(drives) < all_lane_changes(before))
    or (drives.size == before.size
      and all_lane_changes(drives) == all_lane_changes(before)
      and all_steps(drives) < all_steps(before))
}

proof fn has_few_places(drives: Drives) {
  claim drives.size <= place_count

  pigeonhole_in_range(drives.keys(), place => place.row * lane_count + place.lane, 0, place_count)
}
