// A line with its pegs ten meters apart, and both ends open.
pub fn line_over(grounds: [Level]) -> Survey {
  Survey { pegs: grounds.map(ground => Peg { ground, to_next: 10 }) }
}

test "a line has a stretch between each two pegs, and a ring has one more" {
  line = line_over([50, 0, 20])
  down = Stretch { from: 50, to: 0, length: 1000 }
  up = Stretch { from: 0, to: 20, length: 1000 }
  expect line.stretches() == [down, up]
  expect Survey { ..line, is_ring: true }.stretches()
    == [down, up, Stretch { from: 20, to: 50, length: 1000 }]
}

test "the part of a slope below a level is rounded up" {
  slope = Stretch { from: 30, to: 0, length: 1000 }
  expect [-5, 0, 10, 30, 99].map(level => slope.length_below(level)) == [0, 0, 334, 1000, 1000]
}

test "flat ground is all below a level, or none of it is" {
  flat = Stretch { from: 20, to: 20, length: 500 }
  expect [20, 21].map(level => flat.length_below(level)) == [0, 500]
}

test "the lowest peg is the first of those that tie" {
  expect line_over([10, -5, 30, -5]).lowest_peg() == 1
}

test "pegs are lettered" { expect letter(0) == "A" and letter(most_pegs - 1) == "Z" }
