// The vehicles aboard. Parking is the only way to add one, and nothing moves or removes one.
import ./ferry { Deckhand, Kind, Parked, Space, lane_count, leverage, max_tilt, row_count }
import ./routes
import ./rules { covers, has_drive, is_clear_drive, is_legal, is_vacant }
import ./steering

// `parked` is in the order of loading, so `parked[..at]` is what a vehicle found as it came aboard.
pub type Deck { pub readonly parked: List<Parked> = [] }
  // No two vehicles share a square.
  claim every at, vehicle in @parked {
    every before in 0..at { are_apart(@parked[before], vehicle) }
  }
  // Each had a clear drive to its space when it was parked.
  claim every at, vehicle in @parked {
    is_clear_drive(@parked[..at], vehicle.kind, vehicle.drive, vehicle.space, :enforced)
  }
  // The drive that's kept, and so shown, is the tidiest of those that were clear.
  claim every at, vehicle in @parked {
    every other: List<Space> {
      if is_clear_drive(@parked[..at], vehicle.kind, other, vehicle.space, :enforced) {
        rules.is_as_tidy(vehicle.drive, other)
      }
    }
  }
  // Each touched the bow or another vehicle when it was parked.
  claim every at, vehicle in @parked { rules.is_lashed(@parked[..at], vehicle.kind, vehicle.space) }
  // None hangs over the stern, and the deck isn't tipped too far.
  claim every vehicle in @parked { vehicle.space.row + vehicle.kind.length <= row_count }
  claim -max_tilt <= rules.tilt_of(@parked) <= max_tilt

spec fn are_apart(a: Parked, b: Parked) -> Bool {
  every lane: Int, row: Int {
    not (covers(a.kind, a.space, lane, row) and covers(b.kind, b.space, lane, row))
  }
}

pub type Obstacle =
  | overhangs
  | taken(Kind, Space)  // the vehicle that's in the way
  | tips(Int)           // the tilt that it would cause
  | not_lashed
  | tips_on_the_way  // it has a drive, but for the tilt limit
  | sealed_off       // it has none even with no tilt limit

// Whether this is a true reason to refuse the placement.
pub spec fn Obstacle.is_true(self, parked: [Parked], kind: Kind, space: Space) -> Bool {
  match self {
    :overhangs => space.row + kind.length > row_count
    :taken(other_kind, nose) => {
      is_aboard = parked.any(other => other.kind == other_kind and other.space == nose)
      is_aboard and any row in space.row..space.row + kind.length {
        covers(other_kind, nose, space.lane, row)
      }
    }
    :tips(tilt) => tilt == rules.tilt_of(parked) + kind.tonnes * leverage(space.lane)
      and not (-max_tilt <= tilt <= max_tilt)
    :not_lashed => not rules.is_lashed(parked, kind, space)
    :tips_on_the_way => rules.may_stand(parked, kind, space.lane, space.row, :enforced)
      and has_drive(parked, kind, space, :ignored)
      and not has_drive(parked, kind, space, :enforced)
    :sealed_off => rules.may_stand(parked, kind, space.lane, space.row, :enforced)
      and not has_drive(parked, kind, space, :ignored)
  }
}

// If you're told that a space is sealed off, nothing that's parked later can open it.
pub proof fn stays_sealed(parked: [Parked], later: [Parked], kind: Kind, space: Space) {
  require Obstacle.sealed_off.is_true(parked, kind, space)

  claim not has_drive(parked + later, kind, space, :enforced)
}

pub fn Deck.new() -> Deck { Deck {} }

// Every legal space for this kind of vehicle, from the bow to the stern.
pub fn Deck.spaces(self, kind: Kind) -> List<Space> {
  claim every space: Space { result.has(space) == is_legal(@parked, kind, space) }

  routes.find_drives(@parked, kind)
    .keys()
    .filter(space => steering.is_on_deck(kind, space.row) and is_lashed(@parked, kind, space))
    .sorted_by(space => (space.row, space.lane))
}

pub fn Deck.park(edit self, kind: Kind, owner: Deckhand, space: Space) {
  claim succeeds == is_legal(old @parked, kind, space)
  claim if fails { @parked == old @parked }
  claim if fails Obstacle(reason) { reason.is_true(@parked, kind, space) }
  claim if succeeds {
    any drive: List<Space> {
      @parked == old @parked + [Parked { kind, owner, space, drive }]
    }
  }

  if not steering.is_on_deck(kind, space.row) { fail Obstacle.overhangs }

  drives = routes.find_drives(@parked, kind)
  drive = drives.get(space) else fail @why_unreachable(kind, space)
  if not is_lashed(@parked, kind, space) { fail Obstacle.not_lashed }

  @parked.push(Parked { kind, owner, space, drive })
}

fn Deck.why_unreachable(self, kind: Kind, space: Space) -> Obstacle {
  in_the_way = @parked.first_where(other => steering.overlaps(other, kind, space.lane, space.row))
  if in_the_way is some(other) {
    // This is the first square that the two would share.
    prove covers(other.kind, other.space, space.lane, max(space.row, other.space.row))

    return :taken(other.kind, other.space)
  }

  tilt = steering.tilt_with(@parked, kind, space.lane)
  if tilt.abs() > max_tilt { return :tips(tilt) }

  if routes.find_drives(@parked, kind, :ignored).has(space) {
    :tips_on_the_way
  } else {
    :sealed_off
  }
}

fn is_lashed(parked: [Parked], kind: Kind, space: Space) -> Bool {
  claim result == rules.is_lashed(parked, kind, space)

  if space.row == 0 { return true }

  behind = space.row + kind.length
  for row in space.row..behind {
    if is_taken(parked, space.lane - 1, row) or is_taken(parked, space.lane + 1, row) {
      return true
    }
  }

  is_taken(parked, space.lane, space.row - 1) or is_taken(parked, space.lane, behind)
}

fn is_taken(parked: [Parked], lane: Int, row: Int) -> Bool {
  claim result == not is_vacant(parked, lane, row)

  parked.any(
    other => other.space.lane == lane
      and other.space.row <= row < other.space.row + other.kind.length
  )
}
