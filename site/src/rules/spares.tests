import ./bag { Bag, usual_bag }
import ./barrier { Barrier }
import ./record { FewWidths, recorded_survey }
import ./survey { Peg, Survey, UnevenPegs, survey_of }
import ./tally { FewCourses, Tally }

fn to_lay(ground: Survey, courses: FewCourses) -> Tally {
  Tally.lacking(Barrier.over(ground, usual_bag, 2, courses))
}

test "a row is rounded up, but not if it comes out whole" {
  percents: List<Percent> = [0, 1, 10, 50]
  expect percents.map(percent => rounded_up(13, percent)) == [13, 14, 15, 20]
  expect percents.map(percent => rounded_up(200, percent)) == [200, 202, 220, 300]
  expect percents.map(percent => rounded_up(0, percent)) == [0, 0, 0, 0]
}

// The stretches have 200 and 400 bags, and would round to only 606.
test "the largest stretch makes up what rounding adds to the courses" {
  sacks = to_lay(survey_of([(0, 7), (0, 14), (0, 1)], false), 4).with_spares(1)
  expect sacks.by_course == [243, 182, 122, 61] and sacks.total == 608
  expect sacks.by_stretch == [202, 406]
}

// Each stretch has 9 bags, and the courses of 18 and 9 would round to only 19 and 10.
test "the largest course makes up what rounding adds to the stretches" {
  sacks = to_lay(survey_of([(0, 1), (0, 1), (0, 1), (0, 1)], false), 2).with_spares(1)
  expect sacks.by_stretch == [10, 10, 10] and sacks.by_course == [20, 10] and sacks.total == 30
}

test "the first of the largest rows takes the difference, and an empty one never does" {
  expect share_out([0, 10, 20, 20], 10, 57) == [0, 11, 24, 22]
  expect share_out([0, 0], 50, 0) == [0, 0] and share_out([], 50, 0).is_empty()
}

test "the largest barrier's spares are counted exactly" {
  pegs = List.filled(survey.most_pegs, Peg { ground: -500, to_next: 500 })
  ring = Survey { pegs, wants_ring: true, has_way_back: true }
  bags = Tally.lacking(Barrier.over(ring, Bag { length: 15, width: 15, thickness: 5 }, 3, 220))
  expect bags.with_spares(50).total == 26 * 5001 * (220 * 221 / 2)
}

test "the spares match handing out sacks one by one" (
  pegs: UnevenPegs,
  is_ring: Bool,
  courses: FewCourses,
  laid: List<FewWidths>,
  percent: Percent,
) {
  ground = recorded_survey(pegs, is_ring, laid)
  bags = to_lay(ground, courses)

  var by_course = handed_out(bags.by_course, percent)
  var by_stretch = handed_out(bags.by_stretch, percent)
  while by_course.sum() < by_stretch.sum() { one_more(edit by_course) }
  while by_stretch.sum() < by_course.sum() { one_more(edit by_stretch) }

  sacks = bags.with_spares(percent)
  expect sacks.by_course == by_course and sacks.by_stretch == by_stretch
  expect sacks.total == by_course.sum()
}

fn handed_out(rows: [Int], percent: Int) -> List<Int> {
  rows.map(bags => {
    var extra = 0
    while extra * 100 < bags * percent { extra += 1 }
    bags + extra
  })
}

fn one_more(edit rows: List<Int>) {
  var most = 0
  for i in 1..rows.size {
    if rows[i] > rows[most] { most = i }
  }

  rows[most] += 1
}
