// The referee's test for a breakaway.
//
// The search tries every group that is free to rise. There are at most about a thousand, since a
// group is all that's above one zigzag line across the wall, and that line may cut no mortar.
import ./places { Place, place_count, rests_on }
import ./wall { Group, Wall, is_free }

// A group's lift, less its weight.
pub spec fn net_lift(wall: Wall, group: Group) -> Int {
  range_list(0, place_count).sum(place => if group[place] { wall.pull(place) } else { 0 })
}

// No group that is free to rise has more lift than weight.
pub spec fn is_settled(wall: Wall) -> Bool {
  every group: Group {
    if is_free(wall, group) { net_lift(wall, group) <= 0 }
  }
}

spec fn is_part_of(part: Group, whole: Group) -> Bool {
  (every place in 0..place_count {
    if part[place] { whole[place] }
  }) and any place in 0..place_count { whole[place] and not part[place] }
}

const no_pieces: Group = [false; place_count]

// Returns the group that breaks away, which is empty if the wall holds.
pub fn find(wall: Wall) -> Group {
  claim is_free(wall, result)

  // No free group pulls harder, and it takes along no piece that it could leave at no loss.
  claim every other: Group {
    if is_free(wall, other) { net_lift(wall, other) <= net_lift(wall, result) }
  }

  claim is_lean(wall, result)

  search(wall, Candidate { group: no_pieces, lift: 0 }, 0, Candidate {
    group: no_pieces,
    lift: 0,
  }).group
}

// Any smaller part of the group that is free to rise pulls less than the whole.
pub spec fn is_lean(wall: Wall, group: Group) -> Bool {
  every part: Group {
    if is_free(wall, part) and is_part_of(part, group) {
      net_lift(wall, part) < net_lift(wall, group)
    }
  }
}

data Candidate { group: Group, lift: Int }

spec fn agree_before(a: Group, b: Group, end: Int) -> Bool {
  every place in 0..place_count {
    if place < end { a[place] == b[place] }
  }
}

// `trial` has decided which of the places before `next` rise. Returns the best way to decide the
// rest, or `best` if none beats it.
fn search(wall: Wall, trial: Candidate, next: Size, best: Candidate) -> Candidate {
  require next <= place_count
  proved require every place in 0..place_count {
    if trial.group[place] { place < next and wall.has(place) }
  }

  proved require every a in 0..next {
    every b in 0..next {
      if trial.group[a] and wall.must_lift(a, b) { trial.group[b] }
    }
  }

  proved require trial.lift == net_lift(wall, trial.group)
  proved require is_free(wall, best.group) and best.lift == net_lift(wall, best.group)
  claim is_free(wall, result.group) and result.lift == net_lift(wall, result.group)
  claim every other: Group {
    if is_free(wall, other) and agree_before(other, trial.group, next) {
      net_lift(wall, other) <= result.lift
    }
  }

  claim result == best
    or (result.lift > best.lift and agree_before(result.group, trial.group, next))
  claim every part: Group {
    if result.lift > best.lift
        and is_free(wall, part)
        and is_part_of(part, result.group)
        and agree_before(part, trial.group, next) {
      net_lift(wall, part) < result.lift
    }
  }

  decreases place_count - next

  if next == place_count {
    return if trial.lift > best.lift { trial } else { best }
  }

  // Staying is tried first, so that a tie goes to the smaller group.
  staying = if may_stay(wall, trial.group, next) {
    search(wall, trial, next + 1, best)
  } else {
    best
  }

  if not may_rise(wall, trial.group, next) { return staying }

  var larger = trial
  larger.group[next] = true
  larger.lift += wall.pull(next)
  search(wall, larger, next + 1, staying)
}

// How far back a piece's earlier neighbors are: the one on its left, and the two under it.
const steps_back = [1, 4, 5]

// Whether no earlier piece that rises would take this one along.
fn may_stay(wall: Wall, rising: Group, place: Place) -> Bool {
  claim result
    == every earlier in 0..place { not (rising[earlier] and wall.must_lift(earlier, place)) }

  not steps_back.any(
    step => step <= place and rising[place - step] and wall.must_lift(place - step, place)
  )
}

// Whether there's a piece here, which is joined to no earlier piece that stays.
fn may_rise(wall: Wall, rising: Group, place: Place) -> Bool {
  claim result
    == (wall.has(place)
      and every earlier in 0..place { rising[earlier] or not wall.must_lift(place, earlier) })

  wall.has(place)
    and not steps_back.any(
      step => step <= place and not rising[place - step] and wall.must_lift(place, place - step)
    )
}
