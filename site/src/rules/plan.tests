import ./bag { Bag, usual_bag }
import ./crew { Crew, Rates }
import ./record { FewWidths, recorded_survey, with_record }
import ./situation { CubicMeters, Hours }
import ./survey { End, Survey, UnevenPegs, line_over }

// Ten flat meters between two high walls. One to five courses take 29, 87, 174, 290 and 406 bags,
// and the crew lays 60 an hour.
pub fn between_walls() -> Situation {
  wall = End { meets_wall: true, wall_top: 300 }
  Situation {
    survey: Survey { ..line_over([0, 0]), start: wall, finish: wall },
    water: 25,
    margin: 20,
    hours: 10,
    bag: usual_bag,
    spread: 2,
    sand: 10,
    crew: Crew { filling: 5, carrying: 5, laying: 5 },
    rates: Rates { filling: 12, carrying: 20, laying: 30 },
  }
}

// The same, with these widths laid.
pub fn begun(widths: List<Int>) -> Situation {
  Situation { ..between_walls(), survey: with_record(between_walls().survey, [widths]) }
}

test "with time and sand to spare, the barrier stops at the first course above the aim" {
  plan = Plan.of(between_walls())
  expect plan.barrier.crest() == 50 and plan.to_lay.total == 406 and plan.outcome == :safe
}

test "less time gives a lower barrier that's complete" {
  hours: List<Hours> = [0, 0.5, 2.8, 2.9, 6.7, 6.8]
  plans = hours.map(it => Plan.of(Situation { ..between_walls(), hours: it }))
  expect plans.map(plan => plan.protection.level) == [0, 10, 20, 30, 40, 50]
  expect plans.map(plan => plan.outcome.name)
    == ["flooded", "flooded", "flooded", "thin", "thin", "safe"]
}

test "less sand gives a lower barrier too" {
  // 174 bags of 8.75 liters take 1.5225 cubic meters.
  sand: List<CubicMeters> = [0, 1.5, 1.6]
  plans = sand.map(it => Plan.of(Situation { ..between_walls(), sand: it }))
  expect plans.map(plan => plan.protection.level) == [0, 20, 30]
}

test "a barrier that's only level with the water doesn't hold" {
  expect Plan.of(Situation { ..between_walls(), water: 30, hours: 2.9 }).outcome == :flooded
}

test "a full barrier with an open end protects only to the ground there" {
  plan = Plan.of(Situation { ..between_walls(), survey: line_over([0, 0]) })
  expect plan.barrier.crest() == 50 and plan.protection.level == 0 and plan.outcome == :flooded
}

test "ground that's high enough needs no bags" {
  plan = Plan.of(Situation { ..between_walls(), survey: line_over([45, 60]) })
  expect plan.to_lay.total == 0 and plan.protection.level == 45 and plan.outcome == :safe
}

test "the deepest water and the thinnest bags fit in the most courses" {
  deep = Situation {
    ..between_walls(),
    survey: line_over([-500, -500]),
    water: 500,
    margin: 100,
    bag: Bag { length: 15, width: 15, thickness: 5 },
  }

  expect deep.full_barrier().courses == barrier.most_courses
  expect Plan.of(deep).outcome == :flooded
}

test "more time never lowers the protection" (given: Situation, hours: Hours) {
  longer = Situation { ..given, hours: max(given.hours, hours) }
  expect Plan.of(longer).protection.level >= Plan.of(given).protection.level
}

test "a barrier's height is measured from the lowest peg, and not from the mark" {
  plenty = Situation { ..between_walls(), hours: 240, sand: 999 }
  sunken = Situation { ..plenty, survey: line_over([100, -100, 100]), water: 40 }
  raised = Situation { ..plenty, survey: line_over([400, 200, 400]), water: 300 }
  expect Plan.of(sunken).outcome == :too_tall and Plan.of(raised).outcome == :safe
}

test "raising a barrier includes widening the courses below" {
  plan = Plan.of(begun([3, 2, 1]))
  expect plan.now.level == 30 and plan.protection.level == 50
  expect plan.to_lay.by_course == [29, 58, 58, 58, 29] and plan.laid.total == 174
}

test "courses that are too narrow for their height protect only as a lower barrier does" {
  expect Plan.of(begun([2, 2, 2, 2])).now.level == 20
}

test "the plan is never lower than the barrier that stands" {
  plan = Plan.of(Situation { ..begun([3, 2, 1]), water: each(-100, 25), hours: 0, sand: 0 })
  expect plan.barrier.crest() == 30 and plan.to_lay.total == 0
}

test "every recorded bag is taken off the sand, needed or not" {
  // The sand fills 1,142 bags, and the full barrier lacks 290.
  expect begun([29]).bags_of_sand_left() == 301 and Plan.of(begun([29])).protection.level == 50
  expect begun([30]).bags_of_sand_left() == 272 and Plan.of(begun([30])).protection.level == 40
  expect begun([40]).bags_of_sand_left() == 0 and Plan.of(begun([40])).protection.level == 10
}

test "a recorded course over 150 cm isn't trusted, though the plan is lower" {
  plenty = Situation { ..begun(List.filled(each(15, 16), 1)), sand: 99 }
  plan = Plan.of(plenty)
  expect plan.barrier.crest() == 50
  expect plan.outcome == if plan.laid.by_course.size == 15 { :safe } else { :too_tall }
}

test "the plan is the one that trying every barrier finds" (
  pegs: UnevenPegs,
  laid: List<FewWidths>,
  hours: Hours,
  sand: CubicMeters,
) {
  survey = recorded_survey(pegs, true, laid)
  given = Situation { ..between_walls(), survey, hours, sand }
  bags_left = max(sand.units * 100_000 / 8750 - Tally.laid(given.barrier(0)).total, 0)

  var now = 0, planned = 0
  for courses in 0..=12 {
    barrier = given.barrier(courses)
    missing = Tally.lacking(barrier).total
    is_wanted = barrier.crest() - 10 < 45 and missing <= min(6 * hours.units, bags_left)
    if missing == 0 { now = barrier.crest() }
    if missing == 0 or is_wanted { planned = barrier.crest() }
  }

  expect Plan.of(given).now.level == now and Plan.of(given).protection.level == planned
}
