// How high the water can come before it gets in. That's decided by the lowest point, wherever it
// is.
import ./survey { End, Survey }

// Each end holds the number of its peg.
pub type LowPoint = crest | open_end(Size) | wall(Size)

pub data Protection { level: Int, at: LowPoint }

// The protection that a barrier with a level crest gives on this ground.
pub fn Protection.of(ground: Survey, crest: Int) -> Protection {
  // It's never above the crest, the ground at an open end, or a measured wall that closes an end.
  claim result.level <= crest
  claim every peg, _ in ground.pegs {
    if end_at(ground, peg) is some(end) {
      result.level <= ground.pegs[peg].ground
        or (end.meets_wall and end.wall_top is some(top) and result.level <= top)
    }
  }

  // And it's no lower than it has to be, since it's the level of the point that it names.
  claim if result.at == :crest { result.level == crest } else { is_an_end(ground, result) }

  var lowest = Protection { level: crest, at: :crest }
  if ground.is_ring() { return lowest }

  (start, finish) = both_ends(ground)
  if start.level < lowest.level { lowest = start }
  if finish.level < lowest.level { lowest = finish }
  lowest
}

pub spec fn end_at(ground: Survey, peg: Int) -> End? {
  if ground.is_ring() { return none }
  if peg == 0 { return ground.start }
  if peg == ground.pegs.size - 1 { ground.finish } else { none }
}

// Whether a point is one of the line's ends, at the level where water would come round it.
pub spec fn is_an_end(ground: Survey, point: Protection) -> Bool {
  match point.at {
    :crest => false
    :open_end(peg) => {
      end_at(ground, peg) is some(end)
        and (not end.meets_wall or end.wall_top is none)
        and point.level == ground.pegs[peg].ground
    }
    :wall(peg) => {
      end_at(ground, peg) is some(end)
        and end.meets_wall
        and end.wall_top is some(top)
        and point.level == max(top, ground.pegs[peg].ground)
    }
  }
}

// The ends where water at this level would come round the barrier, however high it's built.
pub fn ends_below(ground: Survey, level: Int) -> List<Protection> {
  // It lists each of them once, and nothing else.
  claim every point: Protection {
    result.has(point) == (is_an_end(ground, point) and point.level < level)
  }

  claim result.size <= 2 and (result.size < 2 or result[0] != result[1])

  // If it lists none, a barrier up to that level protects up to that level.
  claim result.is_empty() == (Protection.of(ground, level).level == level)

  if ground.is_ring() { return [] }
  (start, finish) = both_ends(ground)
  [start, finish].filter(end => end.level < level)
}

fn both_ends(ground: Survey) -> (Protection, Protection) {
  (low_point_of(ground, ground.start, 0), low_point_of(ground, ground.finish, ground.pegs.size - 1))
}

fn low_point_of(ground: Survey, end: End, peg: Size) -> Protection {
  level = ground.pegs[peg].ground
  top = end.closed_to() else return Protection { level, at: :open_end(peg) }
  Protection { level: max(top, level), at: :wall(peg) }
}
