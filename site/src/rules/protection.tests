import ./survey { line_over, ring_of }

test "the crest is the lowest point if both ends are on higher ground" {
  expect Protection.of(line_over([90, 0, 80]), 70) == Protection { level: 70, at: :crest }
}

test "the lower of two open ends sets the protection" {
  expect Protection.of(line_over([40, 0, 30]), 70) == Protection { level: 30, at: :open_end(2) }
  expect Protection.of(line_over([30, 0, 40]), 70) == Protection { level: 30, at: :open_end(0) }
}

test "a wall closes an end only up to its own top" {
  line = line_over([10, 0, 90])
  with_wall = [200, 50, -20].map(wall_top => {
    Protection.of(Survey { ..line, start: End { meets_wall: true, wall_top } }, 70)
  })

  expect with_wall.map(it => it.level) == [70, 50, 10]
  expect with_wall.map(it => it.at) == [LowPoint.crest, :wall(0), :wall(0)]
}

test "a ring has no ends" {
  ring = ring_of(line_over([10, 0, 20]))
  expect Protection.of(ring, 70).level == 70
  expect ends_below(ring, 70).is_empty()
}

test "every end that's too low is listed, and not just the lowest" {
  line = line_over([40, 0, 30])
  expect [30, 40, 41].map(level => ends_below(line, level).size) == [0, 1, 2]
}
