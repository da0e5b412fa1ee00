import ./bag { Bag }
import ./barrier { Spread }
import ./survey { Survey, line_over }

const small_bag = Bag { length: 35, width: 25, thickness: 10 }

type FewCourses = Int where 0 <= it <= 8
type LowGround = Int where -20 <= it <= 60

test "a barrier on flat ground is the same pyramid all along" {
  barrier = Barrier.over(line_over([0, 0]), small_bag, 2, 4)

  // Ten meters take 29 bags. The courses have to be 80, 60, 40 and 20 cm wide.
  expect Tally.of(barrier).by_course == [29 * 4, 29 * 3, 29 * 2, 29 * 1]
  expect Tally.of(Barrier { ..barrier, spread: 3 }).by_course == [29 * 5, 29 * 4, 29 * 3, 29 * 2]
}

test "the wide courses lie only in the dip" {
  tally = Tally.of(Barrier.over(line_over([40, 0, 20, 35]), small_bag, 2, 3))

  // The courses' tops are at 10, 20 and 30 cm, and they're 3, 2 and 1 bags across. The first
  // stretch is below them for 250, 500 and 750 cm, the second for 500, 1000 and 1000, and the third
  // for 0, 0 and 667.
  expect tally.by_course == [3 * (8 + 15), 2 * (15 + 29), 22 + 29 + 20]
  expect tally.by_stretch == [3 * 8 + 2 * 15 + 22, 3 * 15 + 2 * 29 + 29, 20]
  expect tally.total == 228
}

test "no courses take no bags" {
  tally = Tally.of(Barrier.over(line_over([40, 0, 20]), small_bag, 2, 0))
  expect tally.by_course.is_empty() and tally.by_stretch == [0, 0] and tally.total == 0
}

test "the count matches laying the bags one by one" (
  grounds: [LowGround; 3],
  is_ring: Bool,
  bag: Bag,
  spread: Spread,
  courses: FewCourses,
) {
  ground = Survey { ..line_over(grounds.map(level => survey.Level(level))), is_ring }
  floor = grounds.min() else 0

  var by_course = List.filled(courses, 0), by_stretch = List<Int>()
  for peg in 0..if is_ring { 3 } else { 2 } {
    (a, b) = (grounds[peg], grounds[(peg + 1) % 3])
    by_stretch.push(0)
    for course in 0..courses {
      top = floor + (course + 1) * bag.thickness
      var across = 1
      while across * bag.width < spread * (courses - course) * bag.thickness { across += 1 }

      // Walk uphill, laying bags until the ground comes up to the top of the course.
      var at = 0
      while at < 1000 and min(a, b) * 1000 + (a - b).abs() * at < top * 1000 {
        by_course[course] += across
        by_stretch[peg] += across
        at += bag.length
      }
    }
  }

  tally = Tally.of(Barrier.over(ground, bag, spread, courses))
  expect tally.by_course == by_course and tally.by_stretch == by_stretch
}
