import ./bag { Bag, usual_bag }
import ./barrier { Spread }
import ./record { FewWidths, recorded_survey, with_record }
import ./survey { Level, Meters, Peg, Survey, UnevenPegs, line_over, survey_of }

pub type FewCourses = Int where 0 <= it <= 8

test "a barrier on flat ground is the same pyramid all along" {
  barrier = Barrier.over(line_over([0, 0]), usual_bag, 2, 4)

  // Ten meters take 29 bags. The courses have to be 80, 60, 40 and 20 cm wide.
  expect Tally.lacking(barrier).by_course == [29 * 4, 29 * 3, 29 * 2, 29 * 1]
  expect Tally.lacking(Barrier { ..barrier, spread: 3 }).by_course
    == [29 * 5, 29 * 4, 29 * 3, 29 * 2]
}

test "the wide courses lie only in the dip" {
  tally = Tally.lacking(Barrier.over(line_over([40, 0, 20, 35]), usual_bag, 2, 3))

  // The courses' tops are at 10, 20 and 30 cm, and they're 3, 2 and 1 bags across. The first
  // stretch is below them for 250, 500 and 750 cm, the second for 500, 1000 and 1000, and the third
  // for 0, 0 and 667.
  expect tally.by_course == [3 * (8 + 15), 2 * (15 + 29), 22 + 29 + 20]
  expect tally.by_stretch == [3 * 8 + 2 * 15 + 22, 3 * 15 + 2 * 29 + 29, 20]
  expect tally.total == 228
}

test "no courses take no bags" {
  tally = Tally.lacking(Barrier.over(line_over([40, 0, 20]), usual_bag, 2, 0))
  expect tally.by_course.is_empty() and tally.by_stretch == [0, 0] and tally.total == 0
}

test "the count matches laying the bags one by one" (
  pegs: UnevenPegs,
  is_ring: Bool,
  bag: Bag,
  spread: Spread,
  courses: FewCourses,
) {
  expect_count_by_laying(survey_of(pegs, is_ring), bag, spread, courses)
}

test "so do the counts of bags laid and bags to lay, with any record" (
  pegs: UnevenPegs,
  is_ring: Bool,
  bag: Bag,
  spread: Spread,
  courses: FewCourses,
  laid: List<FewWidths>,
) {
  ground = recorded_survey(pegs, is_ring, laid)
  expect_count_by_laying(ground, bag, spread, courses)
}

test "spare width makes up for nothing in another course, or on another stretch" {
  barrier = Barrier.over(with_record(line_over([0, 0, 0]), [[9, 1, 1, 1]]), usual_bag, 2, 3)

  // The courses have to be 3, 2 and 1 bags across, and the fourth isn't needed.
  expect Tally.lacking(barrier).by_course == [29 * 3, 29 * (1 + 2), 29]
  expect Tally.lacking(barrier).by_stretch == [29, 29 * 6]
  expect Tally.laid(barrier).by_course == [29 * 9, 29, 29, 29]
  expect Tally.laid(barrier).by_stretch == [29 * 12, 0]
}

test "the count matches on the shortest stretches, the longest, and the most pegs" {
  to_next = each(Meters.units(1), Meters.units(7), Meters.units(5000))
  pegs = List.filled_by(survey.most_pegs, i => Peg { ground: Level(i * 37 % 101 - 50), to_next })
  expect_count_by_laying(
    Survey { pegs, wants_ring: each(false, true), has_way_back: true },
    usual_bag,
    3,
    9,
  )
}

test "the largest barrier is counted exactly" {
  ground = Survey {
    pegs: List.filled(survey.most_pegs, Peg { ground: -500, to_next: 500 }),
    wants_ring: true,
    has_way_back: true,
  }

  tally = Tally.lacking(Barrier.over(ground, Bag { length: 15, width: 15, thickness: 5 }, 3, 220))

  // Each stretch takes 3,334 bags end to end, and the courses are 220, 219 … 1 bags across.
  expect tally.total == 26 * 3334 * (220 * 221 / 2)
}

fn expect_count_by_laying(ground: Survey, bag: Bag, spread: Spread, courses: Courses) {
  pegs = ground.pegs
  floor = pegs.map(peg => Int(peg.ground)).min() else 0

  var by_course = List.filled(courses, 0), by_stretch = List<Int>()
  var laid_by_course = List<Int>(), laid_by_stretch = List<Int>()
  for peg in 0..if ground.wants_ring and ground.has_way_back { pegs.size } else { pegs.size - 1 } {
    (a, b) = (pegs[peg].ground, pegs[(peg + 1) % pegs.size].ground)
    length = pegs[peg].to_next.units * 10
    by_stretch.push(0)
    laid_by_stretch.push(0)
    var unused = pegs[peg].laid.map(it => Int(it)), course = -1
    while course + 1 < courses or not unused.is_empty() {
      course += 1
      top = floor + (course + 1) * bag.thickness
      laid = if min(a, b) < top and not unused.is_empty() { unused.remove(0) } else { 0 }
      var added = 0
      while (laid + added) * bag.width < spread * (courses - course) * bag.thickness { added += 1 }
      while laid > 0 and laid_by_course.size <= course { laid_by_course.push(0) }

      // Walk uphill, laying bags until the ground comes up to the top of the course.
      var at = 0
      while at < length and min(a, b) * length + (a - b).abs() * at < top * length {
        if added > 0 { by_course[course] += added }
        if laid > 0 { laid_by_course[course] += laid }
        by_stretch[peg] += added
        laid_by_stretch[peg] += laid
        at += bag.length
      }
    }
  }

  tally = Tally.lacking(Barrier.over(ground, bag, spread, courses))
  expect tally.by_course == by_course and tally.by_stretch == by_stretch

  recorded = Tally.laid(Barrier.over(ground, bag, spread, courses))
  expect recorded.by_course == laid_by_course and recorded.by_stretch == laid_by_stretch
}
