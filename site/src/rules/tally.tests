import ./bag { Bag }
import ./barrier { Spread }
import ./survey { Level, Meters, Peg, Survey, UnevenPegs, line_over, survey_of }

const small_bag = Bag { length: 35, width: 25, thickness: 10 }

type FewCourses = Int where 0 <= it <= 8

test "a barrier on flat ground is the same pyramid all along" {
  barrier = Barrier.over(line_over([0, 0]), small_bag, 2, 4)

  // Ten meters take 29 bags. The courses have to be 80, 60, 40 and 20 cm wide.
  expect Tally.of(barrier).by_course == [29 * 4, 29 * 3, 29 * 2, 29 * 1]
  expect Tally.of(Barrier { ..barrier, spread: 3 }).by_course == [29 * 5, 29 * 4, 29 * 3, 29 * 2]
}

test "the wide courses lie only in the dip" {
  tally = Tally.of(Barrier.over(line_over([40, 0, 20, 35]), small_bag, 2, 3))

  // The courses' tops are at 10, 20 and 30 cm, and they're 3, 2 and 1 bags across. The first
  // stretch is below them for 250, 500 and 750 cm, the second for 500, 1000 and 1000, and the third
  // for 0, 0 and 667.
  expect tally.by_course == [3 * (8 + 15), 2 * (15 + 29), 22 + 29 + 20]
  expect tally.by_stretch == [3 * 8 + 2 * 15 + 22, 3 * 15 + 2 * 29 + 29, 20]
  expect tally.total == 228
}

test "no courses take no bags" {
  tally = Tally.of(Barrier.over(line_over([40, 0, 20]), small_bag, 2, 0))
  expect tally.by_course.is_empty() and tally.by_stretch == [0, 0] and tally.total == 0
}

test "the count matches laying the bags one by one" (
  pegs: UnevenPegs,
  is_ring: Bool,
  bag: Bag,
  spread: Spread,
  courses: FewCourses,
) {
  expect_count_by_laying(survey_of(pegs, is_ring), bag, spread, courses)
}

test "so does the count on the shortest stretches, the longest, and the most pegs" {
  to_next = each(Meters.units(1), Meters.units(7), Meters.units(5000))
  pegs = List.filled_by(survey.most_pegs, i => Peg { ground: Level(i * 37 % 101 - 50), to_next })
  expect_count_by_laying(
    Survey { pegs, wants_ring: each(false, true), has_way_back: true },
    small_bag,
    3,
    9,
  )
}

test "the largest barrier is counted exactly" {
  ground = Survey {
    pegs: List.filled(survey.most_pegs, Peg { ground: -500, to_next: 500 }),
    wants_ring: true,
    has_way_back: true,
  }

  tally = Tally.of(Barrier.over(ground, Bag { length: 15, width: 15, thickness: 5 }, 3, 220))

  // Each stretch takes 3,334 bags end to end, and the courses are 220, 219 … 1 bags across.
  expect tally.total == 26 * 3334 * (220 * 221 / 2)
}

fn expect_count_by_laying(ground: Survey, bag: Bag, spread: Spread, courses: Courses) {
  pegs = ground.pegs
  floor = pegs.map(peg => Int(peg.ground)).min() else 0

  var by_course = List.filled(courses, 0), by_stretch = List<Int>()
  for peg in 0..if ground.wants_ring and ground.has_way_back { pegs.size } else { pegs.size - 1 } {
    (a, b) = (pegs[peg].ground, pegs[(peg + 1) % pegs.size].ground)
    length = pegs[peg].to_next.units * 10
    by_stretch.push(0)
    for course in 0..courses {
      top = floor + (course + 1) * bag.thickness
      var across = 1
      while across * bag.width < spread * (courses - course) * bag.thickness { across += 1 }

      // Walk uphill, laying bags until the ground comes up to the top of the course.
      var at = 0
      while at < length and min(a, b) * length + (a - b).abs() * at < top * length {
        by_course[course] += across
        by_stretch[peg] += across
        at += bag.length
      }
    }
  }

  tally = Tally.of(Barrier.over(ground, bag, spread, courses))
  expect tally.by_course == by_course and tally.by_stretch == by_stretch
}
