import ./plan { between_walls }
import ./survey { End, Survey }

// The five courses take 116, 116, 87, 58 and 29 bags, at one a minute.
fn level_after(given: Situation, minute: Minute) -> Int {
  Snapshot.at(given, Plan.of(given), minute).protection.level
}

test "the level rises as each course's last bag goes down, and then stays" {
  minutes: List<Minute> = [0, 115, 116, 231, 232, 405, 406, 14_400]
  expect minutes.map(minute => level_after(between_walls(), minute))
    == [0, 0, 10, 10, 20, 40, 50, 50]
}

test "the level stops at a low wall, though the bags go on up" {
  ground = Survey { ..between_walls().survey, finish: End { meets_wall: true, wall_top: 15 } }
  minutes: List<Minute> = [0, 116, 232, 406]
  expect minutes.map(minute => level_after(Situation { ..between_walls(), survey: ground }, minute))
    == [0, 10, 15, 15]
}
