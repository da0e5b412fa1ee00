// Who does which job, and how fast the bags get laid. Every bag is filled, then carried, then laid.
import json { Json }

pub const most_helpers = 999

pub type Job = filling | carrying | laying

pub type Headcount = Int where 0 <= it <= most_helpers

// How many bags one person gets through in an hour, counting their rests.
pub type Rate = Int where 1 <= it <= 300

// Bags an hour.
pub type Pace = Int where 0 <= it <= most_helpers * 300

pub data Rates { filling: Rate, carrying: Rate, laying: Rate }
pub Rates is Json

// A crew is only a count for each job, so there's no way to give one helper two jobs.
pub data Crew { filling: Headcount, carrying: Headcount, laying: Headcount }
  where filling + carrying + laying <= most_helpers

pub Crew is Json

pub fn Rates.of(self, job: Job) -> Rate {
  match job {
    :filling => @filling
    :carrying => @carrying
    :laying => @laying
  }
}

pub fn Rates.set(edit self, job: Job, rate: Rate) {
  claim every other: Job {
    @of(other) == if other == job { rate } else { (old self).of(other) }
  }

  match job {
    :filling => @filling = rate
    :carrying => @carrying = rate
    :laying => @laying = rate
  }
}

pub fn Crew.on(self, job: Job) -> Headcount {
  match job {
    :filling => @filling
    :carrying => @carrying
    :laying => @laying
  }
}

pub fn Crew.size(self) -> Headcount { @filling + @carrying + @laying }

// Returns the crew with `count` people on `job`, or none if that makes too many in all.
pub fn Crew.with_count(self, job: Job, count: Headcount) -> Crew? {
  claim (result is none) == (@size() - @on(job) + count > most_helpers)
  claim if result is some(crew) {
    every other: Job {
      crew.on(other) == if other == job { count } else { @on(other) }
    }
  }

  if @size() - @on(job) + count > most_helpers { return none }
  match job {
    :filling => Crew { ..self, filling: count }
    :carrying => Crew { ..self, carrying: count }
    :laying => Crew { ..self, laying: count }
  }
}

// What the people on one job could do in an hour, if they never had to wait for the others.
pub fn Crew.output(self, job: Job, rates: Rates) -> Pace { @on(job) * rates.of(job) }

// Of jobs that tie, this gives the one that a bag meets first.
pub fn Crew.slowest_job(self, rates: Rates) -> Job {
  claim every job: Job { @output(result, rates) <= @output(job, rates) }

  var slowest = Job.filling
  if @output(:carrying, rates) < @output(slowest, rates) { slowest = :carrying }
  if @output(:laying, rates) < @output(slowest, rates) { slowest = :laying }
  slowest
}

pub fn Crew.pace(self, rates: Rates) -> Pace {
  // The slowest job sets the pace.
  claim result
    == min(@filling * rates.filling, min(@carrying * rates.carrying, @laying * rates.laying))

  @output(@slowest_job(rates), rates)
}

// Divides the helpers among the jobs, by sending each in turn to the job that's slowest.
pub fn best_division(helpers: Headcount, rates: Rates) -> Crew {
  // Everyone has exactly one job, and no other division of them is faster.
  claim result.filling + result.carrying + result.laying == helpers
  claim every other: Crew {
    if other.filling + other.carrying + other.laying <= helpers {
      other.pace(rates) <= result.pace(rates)
    }
  }

  var crew = Crew { filling: 0, carrying: 0, laying: 0 }
  for placed in 0..helpers {
    invariant crew.size() == placed and has_nobody_spare(crew, rates)

    job = crew.slowest_job(rates)
    crew = crew.with_count(job, crew.on(job) + 1) else panic("more helpers than a crew can have")
  }

  crew
}

// With one person fewer, any job would be at or below the crew's pace. So a faster crew needs as
// many people on every job, and more on the slowest.
spec fn has_nobody_spare(crew: Crew, rates: Rates) -> Bool {
  (crew.filling - 1) * rates.filling <= crew.pace(rates)
    and (crew.carrying - 1) * rates.carrying <= crew.pace(rates)
    and (crew.laying - 1) * rates.laying <= crew.pace(rates)
}

// The fewest helpers who could keep up a pace, if they were divided well.
pub fn helpers_for(pace: Size, rates: Rates) -> Int {
  claim every crew: Crew {
    if crew.pace(rates) >= pace { crew.size() >= result }
  }

  // And that many are enough.
  claim if result <= most_helpers { best_division(result, rates).pace(rates) >= pace }

  // Both hold for a number that's too large for a Crew, too.
  claim can_keep_up(result, pace, rates) and not can_keep_up(result - 1, pace, rates)

  filling = pace.ceil_div(rates.filling)
  carrying = pace.ceil_div(rates.carrying)
  laying = pace.ceil_div(rates.laying)
  prove if filling + carrying + laying <= most_helpers {
    Crew { filling, carrying, laying }.pace(rates) >= pace
  }

  prove keeps_up(filling, carrying, laying, pace, rates)
  filling + carrying + laying
}

// Whether there's some division of this many helpers in which every job keeps up a pace.
pub spec fn can_keep_up(helpers: Int, pace: Int, rates: Rates) -> Bool {
  any filling: Int {
    any carrying: Int {
      keeps_up(filling, carrying, helpers - filling - carrying, pace, rates)
    }
  }
}

spec fn keeps_up(filling: Int, carrying: Int, laying: Int, pace: Int, rates: Rates) -> Bool {
  min(filling * rates.filling, min(carrying * rates.carrying, laying * rates.laying)) >= pace
}
