import ./bag { usual_bag }
import ./survey { line_over }

test "a ridge parts the low courses, and the high ones run over it" {
  barrier = Barrier.over(line_over([40, 0, 20, 0]), usual_bag, 2, 3)
  expect peg_places(barrier.stretches) == [0, 1000, 2000, 3000]
  expect of_course(barrier, 0) == [Run { from: 750, to: 1500 }, Run { from: 2500, to: 3000 }]
  expect of_course(barrier, 2) == [Run { from: 250, to: 3000 }]
}

test "a course is laid one run after another" {
  runs = [Run { from: 100, to: 200 }, Run { from: 500, to: 800 }]
  expect added_part(runs, 0, 8).is_empty()
  expect added_part(runs, 4, 8) == [runs[0], Run { from: 500, to: 600 }]
}
