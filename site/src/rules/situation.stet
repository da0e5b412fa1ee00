// Everything that the volunteers tell the page, and how many bags it allows them.
import json { Json }
import ./bag { Bag }
import ./barrier { Barrier, Courses, Spread, most_courses, most_in_barrier }
import ./crew as crews { Crew, Job, Pace, Rates }
import ./spares { Percent }
import ./survey { Level, Survey }
import ./tally { Tally }

// How far above the water the barrier should stand, for waves and for a forecast that's too low.
pub type Margin = Int where 1 <= it <= 100

pub type Hours = Decimal(1) where 0 <= it <= 240
pub type CubicMeters = Decimal(1) where 0 <= it <= 9999

// Sand is entered in tenths of a cubic meter, and a bag's volume is in cubic centimeters.
pub const sand_unit = 100_000

pub data Situation {
  survey: Survey,
  water: Level,
  margin: Margin,
  hours: Hours,
  bag: Bag,
  spread: Spread,
  sand: CubicMeters,
  crew: Crew,
  rates: Rates,
  spares: Percent = 0,
}

pub Situation is Json { is_saved = true }

// The level to build to, if time and sand allow.
pub fn Situation.aim(self) -> Int { @water + @margin }

pub fn Situation.has_spares(self) -> Bool { @spares > 0 }

pub fn Situation.minutes_left(self) -> Int {
  claim result * 10 == @hours.units * 60

  @hours.units * 6
}

pub fn Situation.pace(self) -> Pace {
  // Plans go by the helpers as they're divided now, and so by the slowest of their jobs.
  claim every job: Job { result <= @crew.on(job) * @rates.of(job) }
  claim any job: Job { result == @crew.on(job) * @rates.of(job) }

  @crew.pace(@rates)
}

pub fn Situation.with_best_division(take self) -> Situation {
  // Only the division changes. Nobody comes or goes, and no division of them is faster.
  claim result == Situation { ..old self, crew: result.crew }
    and result.crew.size() == (old self).crew.size()
  claim every other: Crew {
    if other.size() == result.crew.size() { other.pace(result.rates) <= result.pace() }
  }

  Situation { ..self, crew: crews.best_division(@crew.size(), @rates) }
}

pub fn Situation.barrier(self, courses: Courses) -> Barrier {
  claim result.stretches == @survey.stretches() and result.courses == courses
  claim result.bag == @bag and result.spread == @spread
  claim result.floor == @survey.pegs.map(peg => peg.ground).min()

  Barrier.over(@survey, @bag, @spread, courses)
}

// The lowest barrier that comes up to the aim.
pub fn Situation.full_barrier(self) -> Barrier {
  claim result == @barrier(result.courses)
  claim result.crest() >= @water + @margin
  claim result.courses == 0 or result.crest() - @bag.thickness < @water + @margin

  @barrier(@barrier(0).courses_to(@aim()))
}

// The highest barrier that lacks no bag.
pub fn Situation.standing_barrier(self) -> Barrier {
  claim result == @barrier(result.courses) and tally.total_lacking(result) == 0
  claim every higher: Courses {
    if higher > result.courses { tally.total_lacking(@barrier(higher)) > 0 }
  }

  prove every courses: Courses {
    (tally.total_lacking(@barrier(courses)) == 0)
      == @barrier(most_courses).with_courses(courses).is_complete_above(0)
  } by {
    tally.complete_if_none_lacking(@barrier(courses))
  }

  @barrier(@barrier(most_courses).courses_standing(0))
}

pub fn Situation.has_record(self) -> Bool {
  claim result == (@bags_laid() > 0)

  prove every stretch in @barrier(0).stretches { stretch.laid.is_empty() or @bags_laid() > 0 } by {
    tally.counts_any_record(@barrier(0), stretch)
  }

  @survey.stretches().any(stretch => not stretch.laid.is_empty())
}

// Every recorded bag, needed or not.
pub fn Situation.bags_laid(self) -> Int {
  claim 0 <= result <= most_in_barrier

  Tally.laid(@barrier(0)).total
}

pub fn Situation.bags_in_time(self) -> Int {
  claim result >= 0 and every bags: Int { @has_time_for(bags) == (bags <= result) }

  @pace() * @hours.units / 10
}

// How many bags all the sand fills, counting those that are laid.
pub fn Situation.bags_of_all_sand(self) -> Int {
  claim result >= 0 and every bags: Int {
    (bags * @bag.volume() <= @sand.units * 100_000) == (bags <= result)
  }

  @sand.units * sand_unit / @bag.volume()
}

// How many more bags the sand fills, after those that are laid.
pub fn Situation.bags_of_sand_left(self) -> Int {
  claim result >= 0 and every bags: Int { @has_sand_for(bags) == (bags <= result) }

  prove every bags: Int {
    @has_sand_for(bags) == (bags <= 0 or @bags_laid() + bags <= @bags_of_all_sand())
  }

  max(@bags_of_all_sand() - @bags_laid(), 0)
}

pub spec fn Situation.has_time_for(self, bags: Int) -> Bool { bags * 10 <= @pace() * @hours.units }

// The sand has to fill the laid bags too. If it doesn't, there's none left, and no less than none.
pub spec fn Situation.has_sand_for(self, bags: Int) -> Bool {
  bags <= 0
    or (@bags_laid() + bags) * (@bag.length * @bag.width * @bag.thickness) <= @sand.units * 100_000
}

// Whether there's the time to lay this many bags, and the sand to fill them.
pub spec fn Situation.allows(self, bags: Int) -> Bool {
  @has_time_for(bags) and @has_sand_for(bags)
}

pub fn Situation.most_bags(self) -> Int {
  claim result >= 0 and every bags: Int { @allows(bags) == (bags <= result) }

  min(@bags_in_time(), @bags_of_sand_left())
}
