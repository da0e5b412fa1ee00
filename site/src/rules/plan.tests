import ./bag { Bag }
import ./crew { Crew, Rates }
import ./situation { CubicMeters, Hours }
import ./survey { End, Survey, line_over }

// Ten flat meters between two high walls. One to five courses take 29, 87, 174, 290 and 406 bags,
// and the crew lays 60 an hour.
pub fn between_walls() -> Situation {
  wall = End { meets_wall: true, wall_top: 300 }
  Situation {
    survey: Survey { ..line_over([0, 0]), start: wall, finish: wall },
    water: 25,
    margin: 20,
    hours: 10,
    bag: Bag { length: 35, width: 25, thickness: 10 },
    spread: 2,
    sand: 10,
    crew: Crew { filling: 5, carrying: 5, laying: 5 },
    rates: Rates { filling: 12, carrying: 20, laying: 30 },
  }
}

test "with time and sand to spare, the barrier stops at the first course above the aim" {
  plan = Plan.of(between_walls())
  expect plan.barrier.crest() == 50 and plan.tally.total == 406 and plan.outcome == :safe
}

test "less time gives a lower barrier that's complete" {
  hours: List<Hours> = [0, 0.5, 2.8, 2.9, 6.7, 6.8]
  plans = hours.map(it => Plan.of(Situation { ..between_walls(), hours: it }))
  expect plans.map(plan => plan.protection.level) == [0, 10, 20, 30, 40, 50]
  expect plans.map(plan => plan.outcome.name)
    == ["flooded", "flooded", "flooded", "thin", "thin", "safe"]
}

test "less sand gives a lower barrier too" {
  // 174 bags of 8.75 liters take 1.5225 cubic meters.
  sand: List<CubicMeters> = [0, 1.5, 1.6]
  plans = sand.map(it => Plan.of(Situation { ..between_walls(), sand: it }))
  expect plans.map(plan => plan.protection.level) == [0, 20, 30]
}

test "a barrier that's only level with the water doesn't hold" {
  expect Plan.of(Situation { ..between_walls(), water: 30, hours: 2.9 }).outcome == :flooded
}

test "a full barrier with an open end protects only to the ground there" {
  plan = Plan.of(Situation { ..between_walls(), survey: line_over([0, 0]) })
  expect plan.barrier.crest() == 50 and plan.protection.level == 0 and plan.outcome == :flooded
}

test "ground that's high enough needs no bags" {
  plan = Plan.of(Situation { ..between_walls(), survey: line_over([45, 60]) })
  expect plan.tally.total == 0 and plan.protection.level == 45 and plan.outcome == :safe
}

test "the deepest water and the thinnest bags fit in the most courses" {
  deep = Situation {
    ..between_walls(),
    survey: line_over([-500, -500]),
    water: 500,
    margin: 100,
    bag: Bag { length: 15, width: 15, thickness: 5 },
  }

  expect deep.full_barrier().courses == barrier.most_courses
  expect Plan.of(deep).outcome == :flooded
}

test "more time never lowers the protection" (given: Situation, hours: Hours) {
  longer = Situation { ..given, hours: max(given.hours, hours) }
  expect Plan.of(longer).protection.level >= Plan.of(given).protection.level
}

test "a barrier's height is measured from the lowest peg, and not from the mark" {
  plenty = Situation { ..between_walls(), hours: 240, sand: 999 }
  sunken = Situation { ..plenty, survey: line_over([100, -100, 100]), water: 40 }
  raised = Situation { ..plenty, survey: line_over([400, 200, 400]), water: 300 }
  expect Plan.of(sunken).outcome == :too_tall and Plan.of(raised).outcome == :safe
}
