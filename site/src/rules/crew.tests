const usual = Rates { filling: 12, carrying: 20, laying: 30 }

type SmallCount = Int where 0 <= it <= 24

test "the slowest job sets the pace" {
  crew = Crew { filling: 10, carrying: 4, laying: 6 }
  expect Job.all.map(job => crew.output(job, usual)) == [120, 80, 180]
  expect crew.slowest_job(usual) == :carrying
  expect crew.pace(usual) == 80
}

test "nothing is laid while a job has nobody" {
  expect Crew { filling: 50, carrying: 50, laying: 0 }.pace(usual) == 0
  expect best_division(2, usual).pace(usual) == 0
}

test "twenty helpers are best divided ten, six and four" {
  expect best_division(20, usual) == Crew { filling: 10, carrying: 6, laying: 4 }
}

test "no division beats the best one" (helpers: SmallCount, rates: Rates) {
  var fastest = 0
  for filling in 0..=helpers {
    for carrying in 0..=helpers - filling {
      laying = helpers - filling - carrying
      outputs = [filling * rates.filling, carrying * rates.carrying, laying * rates.laying]
      fastest = max(fastest, outputs.min() else 0)
    }
  }

  expect best_division(helpers, rates).pace(rates) == fastest
}

test "the helpers for a pace are enough, and one fewer isn't" (pace: u8, rates: Rates) {
  helpers = helpers_for(pace, rates)
  expect best_division(helpers, rates).pace(rates) >= pace
  if helpers > 0 { expect best_division(helpers - 1, rates).pace(rates) < pace }
}

test "a crew can't grow past the limit" {
  crew = Crew { filling: 500, carrying: 400, laying: 0 }
  expect crew.with_count(:laying, 99)?.size() == 999
  expect crew.with_count(:laying, 100) is none
}
