import ./crew { Headcount, Rates }
import ./plan { begun, between_walls }
import ./situation { CubicMeters, Hours }
import ./survey { End, line_over }

type ShallowWater = Int where 0 <= it <= 60

fn advice_for(given: Situation) -> List<Advice> { all(given, Plan.of(given)) }

test "a plan that reaches the aim needs no advice" { expect advice_for(between_walls()).is_empty() }

test "an open end is named before anything else" {
  given = Situation { ..between_walls(), survey: line_over([0, 50]), sand: 0 }
  expect advice_for(given)[0] == :close_end(Protection { level: 0, at: :open_end(0) })
}

test "a barrier taller than the guides allow gets a warning" {
  plenty = Situation { ..between_walls(), hours: 240, sand: 999 }
  expect advice_for(Situation { ..plenty, water: 130 }).is_empty()
  expect advice_for(Situation { ..plenty, water: 131 }) == [:too_tall(160)]
}

test "the sand and the helpers that are asked for are just enough" (
  water: ShallowWater,
  hours: Hours,
  sand: CubicMeters,
  rates: Rates,
) {
  given = Situation { ..between_walls(), water, hours, sand, rates }
  bags = tally.total_lacking(given.full_barrier())
  for advice in advice_for(given) {
    if advice is :find_sand(more) {
      expect fills(given, more) >= bags and fills(given, more - 1) < bags
    }

    if advice is :find_helpers(more) and Headcount.of(given.crew.size() + more) is some(helpers) {
      expect lays(given, helpers) >= bags and lays(given, helpers - 1) < bags
    }
  }
}

fn fills(given: Situation, more_sand: Int) -> Int {
  Situation { ..given, sand: CubicMeters.units(given.sand.units + more_sand) }.bags_of_sand_left()
}

fn lays(given: Situation, helpers: Headcount) -> Int {
  Situation { ..given, crew: crew.best_division(helpers, given.rates) }.bags_in_time()
}

test "there's always advice unless the plan is safe" (given: Situation) {
  if Plan.of(given).outcome != :safe { expect not advice_for(given).is_empty() }
}

test "a job that has nobody is named, even when there's no time left" {
  given = Situation {
    ..between_walls(),
    hours: 0,
    crew: Crew { filling: 5, carrying: 0, laying: 5 },
  }

  expect advice_for(given) == [:fill_job(:carrying)]

  nobody = Situation { ..given, crew: Crew { filling: 0, carrying: 0, laying: 0 } }
  expect advice_for(nobody) == [:fill_job(:filling), :fill_job(:carrying), :fill_job(:laying)]
  expect advice_for(Situation { ..nobody, survey: line_over([45, 60]) }).is_empty()
}

test "a job that has nobody is named when dividing the helpers wouldn't raise the level yet" {
  idle = Situation {
    ..between_walls(),
    sand: 0,
    crew: Crew { filling: 15, carrying: 9, laying: 0 },
  }

  expect advice_for(idle) == [:find_sand(36), :fill_job(:laying), :divide_in_time]
}

test "a wall's top is asked for after the low ends, and even where the ground is high enough" {
  sealed = End { meets_wall: true }
  survey = Survey { ..line_over([50, 0]), start: sealed, finish: sealed }
  expect advice_for(Situation { ..between_walls(), survey })
    == [:close_end(Protection { level: 0, at: :open_end(1) }), :measure_wall(0), :measure_wall(1)]
}

test "the advice is for the missing bags, and the sand has to fill the laid ones too" {
  // 174 bags are laid and 232 are missing, which together take 3.55 cubic meters.
  given = Situation { ..begun([3, 2, 1]), hours: 0, sand: 1 }
  expect advice_for(given) == [:find_sand(26), :find_time(232)]
}

test "no sand is asked for if no bag is missing, however little was entered" {
  expect advice_for(Situation { ..begun([4, 4, 3, 2, 1]), hours: 0, sand: 0 }).is_empty()
}

test "a recorded course over 150 cm gets the warning, though the full barrier is lower" {
  expect advice_for(begun(List.filled(16, 1))) == [:laid_too_tall(160)]
}

test "the warning is about the full barrier if that's as tall as what's laid" {
  given = Situation { ..begun(List.filled(16, 1)), water: 131, hours: 240, sand: 999 }
  expect advice_for(given) == [:too_tall(160)]
}
