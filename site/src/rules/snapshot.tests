import ./plan { begun, between_walls }
import ./record { FewWidths, recorded_survey, with_record }
import ./survey { End, Survey, UnevenPegs, line_over }

// The five courses take 116, 116, 87, 58 and 29 bags, at one a minute.
fn level_after(given: Situation, minute: Minute) -> Int {
  Snapshot.at(given, Plan.of(given), minute).protection.level
}

test "the level rises as each course's last bag goes down, and then stays" {
  minutes: List<Minute> = [0, 115, 116, 231, 232, 405, 406, 14_400]
  expect minutes.map(minute => level_after(between_walls(), minute))
    == [0, 0, 10, 10, 20, 40, 50, 50]
}

test "the level stops at a low wall, though the bags go on up" {
  ground = Survey { ..between_walls().survey, finish: End { meets_wall: true, wall_top: 15 } }
  minutes: List<Minute> = [0, 116, 232, 406]
  expect minutes.map(minute => level_after(Situation { ..between_walls(), survey: ground }, minute))
    == [0, 10, 15, 15]
}

// The five courses lack 29, 29, 29, 29 and 29 bags. Four courses have to be 4, 3, 2 and 1 across.
test "widening the first course can be all that a higher barrier was waiting for" {
  minutes: List<Minute> = [0, 28, 29, 144, 145]
  expect minutes.map(minute => level_after(begun([3, 3, 2, 1]), minute)) == [30, 30, 40, 40, 50]
}

fn lowest_place_after(given: Situation, minute: Minute) -> Int {
  plan = Plan.of(given)
  Snapshot.at(given, plan, minute).lowest_place(given, plan)
}

test "the lowest place follows the last bag along a top course, until an end is lower" {
  ground = Survey { ..between_walls().survey, finish: End { meets_wall: true, wall_top: 15 } }
  minutes: List<Minute> = [0, 29, 58, 116, 145, 232]
  given = Situation { ..between_walls(), survey: ground }
  expect minutes.map(minute => lowest_place_after(given, minute)) == [0, 250, 500, 0, 250, 1000]
}

// Only B–C lacks anything for four courses, and its first course is being widened.
test "while a course is being widened, the lowest place is the lowest peg that's behind" {
  walled = Survey { ..between_walls().survey, pegs: line_over([0, 0, 0]).pegs }
  survey = with_record(walled, [[4, 3, 2, 1], [3, 2, 1]])
  given = Situation { ..between_walls(), survey, margin: 15 }
  expect lowest_place_after(given, each(Minute(0), Minute(10))) == 1000
}

test "with any record, the playback starts at what stands, never falls, and ends at the plan" (
  pegs: UnevenPegs,
  laid: List<FewWidths>,
  minutes: List<Minute>,
) {
  survey = recorded_survey(pegs, true, laid)
  given = Situation { ..between_walls(), survey, hours: 240, sand: 9999 }
  plan = Plan.of(given)
  levels = minutes.sorted().map(minute => Snapshot.at(given, plan, minute).protection.level)
  expect level_after(given, 0) == plan.now.level and levels == levels.sorted()
  expect level_after(given, 14_400) == plan.protection.level
}
