// The referee's test for a breakaway.
//
// The search tries every group that is free to rise. There are at most about a thousand, since a
// group is all that's above one zigzag line across the wall, and that line may cut no mortar.
import ./pieces { Mason, Piece }
import ./places { Place, place_count }
import ./wall { Block, Group, Wall, blocks_in, count_in, is_free, total, worth }

// A group's lift, less its weight.
pub spec fn net_lift(wall: Wall, group: Group) -> Int {
  range_list(0, place_count).sum(place => if group[place] { wall.pull(place) } else { 0 })
}

// No group that is free to rise has more lift than weight.
pub spec fn is_settled(wall: Wall) -> Bool {
  every group: Group {
    if is_free(wall, group) { net_lift(wall, group) <= 0 }
  }
}

spec fn is_part_of(part: Group, whole: Group) -> Bool {
  (every place in 0..place_count {
    if part[place] { whole[place] }
  }) and any place in 0..place_count { whole[place] and not part[place] }
}

// Lets a section break away if one can, and returns its blocks.
pub fn tear(edit wall: Wall) -> List<Block> {
  claim is_settled(wall)
  claim result.size == 0 or result.sum(block => block.piece.pull) > 0
  claim result.size != 1

  // Just the group that `find` gives leaves the wall, and every piece of it is returned.
  claim every place in 0..place_count {
    wall.cells[place] == if find(old wall)[place] { none } else { (old wall).cells[place] }
  }

  claim result == blocks_in((old wall).cells, find(old wall))
  claim every piece: Piece {
    count_in(wall.cells, piece) + result.count(block => block.piece == piece)
      == count_in((old wall).cells, piece)
  }

  claim every mason: Mason {
    total(wall, mason) + worth(result, mason) == total(old wall, mason)
  }

  spec before = wall
  group = find(wall)
  section = wall.remove(group)
  proof none_rises_alone(before, group, section)
  prove every other: Group {
    if is_free(wall, other) { net_lift(wall, other) <= 0 }
  } by {
    could_have_joined(before, group, wall, other)
  }

  section
}

// Only a brick could, and it takes along the piece that it's mortared to.
proof fn none_rises_alone(wall: Wall, group: Group, section: [Block]) {
  require is_free(wall, group) and section == blocks_in(wall.cells, group)
  claim section.size != 1 or section.sum(block => block.piece.pull) <= 0

  prove every place in 0..place_count {
    if group[place] and wall.cells[place] is some(block) { section.has(block) }
  }
}

// One tear is enough. A group that's free after it could have left with the section, so if it had
// lift to spare, the section wasn't the one that pulled hardest.
proof fn could_have_joined(before: Wall, section: Group, after: Wall, other: Group) {
  require is_free(before, section) and is_free(after, other)
  require every place in 0..place_count {
    after.cells[place] == if section[place] { none } else { before.cells[place] }
  }

  claim is_free(before, union(section, other))
  claim net_lift(before, union(section, other))
    == net_lift(before, section) + net_lift(after, other)
}

spec fn union(a: Group, b: Group) -> Group {
  claim every place in 0..place_count { result[place] == (a[place] or b[place]) }

  var both = a
  for place in 0..place_count { both[place] = a[place] or b[place] }
  both
}

// Returns the group that breaks away, which is empty if the wall holds.
pub fn find(wall: Wall) -> Group {
  claim is_free(wall, result)

  // No piece leaves unless its group's lift beats its weight.
  claim every place in 0..place_count {
    if result[place] { net_lift(wall, result) > 0 }
  }

  // No free group pulls harder, and it takes along no piece that it could leave at no loss.
  claim every other: Group {
    if is_free(wall, other) { net_lift(wall, other) <= net_lift(wall, result) }
  }

  claim is_lean(wall, result)

  nothing = Candidate { group: [false; place_count], lift: 0 }
  search(wall, nothing, 0, nothing).group
}

// Any smaller part of the group that is free to rise pulls less than the whole.
pub spec fn is_lean(wall: Wall, group: Group) -> Bool {
  every part: Group {
    if is_free(wall, part) and is_part_of(part, group) {
      net_lift(wall, part) < net_lift(wall, group)
    }
  }
}

data Candidate { group: Group, lift: Int }

spec fn agree_before(a: Group, b: Group, end: Int) -> Bool {
  every place in 0..place_count {
    if place < end { a[place] == b[place] }
  }
}

// `trial` has decided which of the places before `next` rise. Returns the best way to decide the
// rest, or `best` if none beats it.
fn search(wall: Wall, trial: Candidate, next: Size, best: Candidate) -> Candidate {
  require next <= place_count
  proved require every place in 0..place_count {
    if trial.group[place] { place < next and wall.has(place) }
  }

  proved require every a in 0..next {
    every b in 0..next {
      if trial.group[a] and wall.must_lift(a, b) { trial.group[b] }
    }
  }

  proved require trial.lift == net_lift(wall, trial.group)
  proved require next * Int(i8.min_value()) <= trial.lift <= next * Int(i8.max_value())
  proved require is_free(wall, best.group) and best.lift == net_lift(wall, best.group)
  claim is_free(wall, result.group) and result.lift == net_lift(wall, result.group)
  claim every other: Group {
    if is_free(wall, other) and agree_before(other, trial.group, next) {
      net_lift(wall, other) <= result.lift
    }
  }

  claim result == best
    or (result.lift > best.lift and agree_before(result.group, trial.group, next))
  claim every part: Group {
    if result.lift > best.lift
        and is_free(wall, part)
        and is_part_of(part, result.group)
        and agree_before(part, trial.group, next) {
      net_lift(wall, part) < result.lift
    }
  }

  decreases place_count - next

  if next == place_count {
    return if trial.lift > best.lift { trial } else { best }
  }

  // Staying is tried first, so that a tie goes to the smaller group.
  staying = if may_stay(wall, trial.group, next) {
    search(wall, trial, next + 1, best)
  } else {
    best
  }

  if not may_rise(wall, trial.group, next) { return staying }

  var larger = trial
  larger.group[next] = true
  larger.lift += wall.pull(next)
  search(wall, larger, next + 1, staying)
}

// How far back a piece's earlier neighbors are: the one on its left, and the two under it.
const steps_back = [1, 4, 5]

// Whether no earlier piece that rises would take this one along.
fn may_stay(wall: Wall, rising: Group, place: Place) -> Bool {
  claim result
    == every earlier in 0..place { not (rising[earlier] and wall.must_lift(earlier, place)) }

  not steps_back.any(
    step => step <= place and rising[place - step] and wall.must_lift(place - step, place)
  )
}

// Whether there's a piece here, which is joined to no earlier piece that stays.
fn may_rise(wall: Wall, rising: Group, place: Place) -> Bool {
  claim result
    == (wall.has(place)
      and every earlier in 0..place { rising[earlier] or not wall.must_lift(place, earlier) })

  wall.has(place)
    and not steps_back.any(
      step => step <= place and not rising[place - step] and wall.must_lift(place, place - step)
    )
}
