// A line with its pegs ten meters apart, and both ends open.
pub fn line_over(grounds: [Level]) -> Survey {
  Survey { pegs: grounds.map(ground => Peg { ground, to_next: 10 }) }
}

// Generated pegs, any number and any distance apart. Their heights are close enough that a few
// courses cut across the slopes.
pub type LowGround = Int where -20 <= it <= 60
pub type UnevenPegs = List<(LowGround, Meters)> where fewest_pegs <= it.size <= most_pegs

pub fn survey_of(pegs: UnevenPegs, is_ring: Bool) -> Survey {
  line = Survey { pegs: pegs.map(((ground, to_next)) => Peg { ground, to_next }) }
  if is_ring { ring_of(line) } else { line }
}

// Closes a line, with its last peg's distance as the way back.
pub fn ring_of(line: Survey) -> Survey { Survey { ..line, wants_ring: true, has_way_back: true } }

test "a line has a stretch between each two pegs, and a ring has one more" {
  line = line_over([50, 0, 20])
  down = Stretch { from: 50, to: 0, length: 1000 }
  up = Stretch { from: 0, to: 20, length: 1000 }
  expect line.stretches() == [down, up]
  expect ring_of(line).stretches() == [down, up, Stretch { from: 20, to: 50, length: 1000 }]
}

test "the part of a slope below a level is rounded up" {
  slope = Stretch { from: 30, to: 0, length: 1000 }
  expect [-5, 0, 10, 30, 99].map(level => slope.length_below(level)) == [0, 0, 334, 1000, 1000]
}

test "flat ground is all below a level, or none of it is" {
  flat = Stretch { from: 20, to: 20, length: 500 }
  expect [20, 21].map(level => flat.length_below(level)) == [0, 500]
}

test "the lowest peg is the first of those that tie" {
  expect line_over([10, -5, 30, -5]).lowest_peg() == 1
}

test "pegs are lettered" { expect letter(0) == "A" and letter(most_pegs - 1) == "Z" }

test "a new peg halves a stretch, or extends the line" {
  line = line_over([50, 5])
  expect line.with_peg_after(0)?.stretches()
    == [Stretch { from: 50, to: 27, length: 500 }, Stretch { from: 27, to: 5, length: 500 }]
  expect line.with_peg_after(1) == line_over([50, 5, 5])
  expect line_over(List.filled(most_pegs, Level(0))).with_peg_after(0) is none
}

test "a new peg that can't be just halfway still stands on the slope" {
  bank = survey_of([(0, 1.5), (60, 1)], false)
  expect bank.with_peg_after(0)?.stretches()
    == [Stretch { from: 0, to: 28, length: 70 }, Stretch { from: 28, to: 60, length: 80 }]
}

test "removing an end shortens the line, and two pegs always stay" {
  expect line_over([50, 0, 20]).without_peg(0) == line_over([0, 20])
  expect line_over([50, 0, 20]).without_peg(2) == line_over([50, 0])
  expect line_over([50, 0]).without_peg(0) is none
}

test "a peg that comes or goes between two others leaves the length as it was" (
  ground: Survey,
  pick: u8,
) {
  peg = Size(pick % ground.pegs.size)
  if not ground.leads_on(peg) { return }
  if ground.with_peg_after(peg) is some(more) { expect length_of(more) == length_of(ground) }
  if (ground.is_ring() or peg > 0) and ground.without_peg(peg) is some(fewer) {
    expect length_of(fewer) == length_of(ground)
  }
}

fn length_of(ground: Survey) -> Int { ground.stretches().sum(stretch => Int(stretch.length)) }

test "an end that moves away from its wall is open" {
  wall = End { meets_wall: true }
  walled = Survey { ..line_over([50, 0, 20]), start: wall, finish: wall }
  changed = [
    walled.without_peg(0), walled.without_peg(1), walled.without_peg(2), walled.with_peg_after(2),
  ]
  expect changed.filter_map(it => it).map(it => (it.start.meets_wall, it.finish.meets_wall))
    == [(false, true), (true, true), (true, false), (true, false)]
}
