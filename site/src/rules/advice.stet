// What stands between the volunteers and the aim, and what they could do about it.
import ./crew { Crew, Job }
import ./plan as plans { Plan }
import ./protection { Protection }
import ./schedule
import ./situation { Situation, sand_unit }
import ./spares { Percent }
import ./survey { Survey }
import ./tally

// Sand is in tenths of a cubic meter. `too_tall` is about the full barrier, and `laid_too_tall`
// about recorded courses that stand above it.
pub type Advice =
  | close_end(Protection)
  | measure_wall(peg: Size)
  | measure_way_back(from_peg: Size)
  | fill_job(Job)
  | divide_best(protected_to: Int)
  | divide_in_time
  | find_helpers(more: Int)
  | find_time(minutes: Int)
  | find_sand(more: Int)
  | too_tall(height: Int)
  | laid_too_tall(height: Int)

// A warning is about a danger that more work won't remove. It goes wherever the plan does.
pub fn Advice.is_warning(self) -> Bool { self is :close_end(_) | :too_tall(_) | :laid_too_tall(_) }

// A request is for a number that the plan is doing without. It goes wherever the plan does too.
pub fn Advice.is_request(self) -> Bool { self is :measure_wall(_) | :measure_way_back(_) }

// The most pressing comes first. No amount of work makes up for an end that's too low.
pub fn all(given: Situation, plan: Plan) -> List<Advice> {
  // Every end below the aim gets its warning, whatever else is short, and no other end does.
  claim every point: Protection {
    result.has(:close_end(point))
      == (protection.is_an_end(given.survey, point) and point.level < given.water + given.margin)
  }

  claim every i in 1..result.size {
    if result[i] is :close_end(_) { result[i - 1] is :close_end(_) }
  }

  // So does a barrier that would be over 150 cm tall, or a recorded course that's so high. The
  // warning is about whichever is higher.
  spec full_height = given.full_barrier().courses * given.bag.thickness
  spec laid_height = given.full_barrier().recorded_courses() * given.bag.thickness
  claim every said: Int {
    result.has(:too_tall(said)) == (said == full_height and said > 150 and said >= laid_height)
  }

  claim every said: Int {
    result.has(:laid_too_tall(said)) == (said == laid_height and said > 150 and said > full_height)
  }

  // A wall's top is asked for at each sealed end that has none, however high the ground is there.
  claim every peg: Size {
    result.has(:measure_wall(peg))
      == (protection.end_at(given.survey, peg) is some(end)
        and end.meets_wall
        and end.wall_top is none)
  }

  // So is the way back of a ring that has none.
  claim every peg: Size {
    result.has(:measure_way_back(peg))
      == (given.survey.wants_ring
        and not given.survey.has_way_back
        and peg == given.survey.pegs.size - 1)
  }

  // If there are bags to lay, every job that has nobody is named.
  spec needed = tally.total_lacking(given.full_barrier())
  claim every job: Job {
    result.has(:fill_job(job)) == (needed > 0 and given.crew.on(job) == 0)
  }

  // Each amount that it asks for is just enough for the bags that the full barrier lacks, and a
  // better division does what's promised for it.
  claim every advice in result { keeps_its_promise(given, needed, advice) }

  // Sand is asked for whenever it's short, and so is time unless a job has nobody.
  claim result.any(advice => advice is :find_sand(_)) == not given.has_sand_for(needed)
  claim result.any(advice => advice is :find_time(_))
    == (not given.has_time_for(needed) and given.pace() > 0)

  // The water won't wait. So while there's any time left, there's a way to finish within it,
  // whatever else is short.
  claim if not given.has_time_for(needed) and given.hours.units > 0 {
    if given.with_best_division().has_time_for(needed) {
      result.any(advice => advice is :divide_best(_) | :divide_in_time)
    } else {
      result.any(advice => advice is :find_helpers(_))
    }
  }

  // Whatever the time or the sand is short by, something is said.
  claim given.allows(needed) or not result.is_empty()
  claim never panics

  full = given.full_barrier()
  bags = tally.total_lacking(full)

  var advice: List<Advice> =
    protection.ends_below(given.survey, given.aim()).map(end => :close_end(end))
  advice.append(requests(given.survey))
  if full.is_too_tall() {
    is_laid = full.recorded_courses() > full.courses
    advice.push(if is_laid { :laid_too_tall(full.height()) } else { :too_tall(full.height()) })
  }

  if bags > given.bags_of_sand_left() {
    more = sand_for(given, given.bags_laid() + bags) - given.sand.units
    prove keeps_its_promise(given, bags, :find_sand(more))
    advice.push(:find_sand(more))
  }

  if bags > given.bags_in_time() { advice.append(ways_to_be_in_time(given, plan, bags)) }
  advice
}

fn requests(ground: Survey) -> List<Advice> {
  var missing = List<Advice>()
  if ground.is_ring() { return missing }

  last = ground.pegs.size - 1
  if ground.start.awaits_top() { missing.push(:measure_wall(0)) }
  if ground.finish.awaits_top() { missing.push(:measure_wall(last)) }
  if ground.wants_ring { missing.push(:measure_way_back(last)) }
  missing
}

spec fn keeps_its_promise(given: Situation, bags: Int, advice: Advice) -> Bool {
  match advice {
    :find_sand(more) => {
      volume =
        (given.bags_laid() + bags) * (given.bag.length * given.bag.width * given.bag.thickness)
      more > 0
        and (given.sand.units + more - 1) * 100_000 < volume <= (given.sand.units + more) * 100_000
    }
    :find_time(minutes) => minutes > given.minutes_left()
      and (minutes - 1) * given.pace() < bags * 60 <= minutes * given.pace()
    :find_helpers(more) => more > 0
      and is_fewest_to_lay(given, bags, given.crew.size() + more)
      and keeps_up_with_none_spare(given, bags, given.crew.size() + more)
    :divide_best(level) => level == Plan.of(given.with_best_division()).protection.level
    :divide_in_time => given.with_best_division().has_time_for(bags)
    :close_end(_) | :measure_wall(_) | :measure_way_back(_) | :fill_job(_) => true
    :too_tall(_) | :laid_too_tall(_) => true
  }
}

// No smaller crew could lay the bags in time. This one could, unless it's too large to enter.
spec fn is_fewest_to_lay(given: Situation, bags: Int, helpers: Int) -> Bool {
  (every other: Crew {
    if other.size() < helpers { other.pace(given.rates) * given.hours.units < bags * 10 }
  })
    and (helpers > crew.most_helpers
      or crew.best_division(helpers, given.rates).pace(given.rates) * given.hours.units
        >= bags * 10)
}

// A Crew can't have over 999 helpers, so this says the same of plain numbers. They can be divided
// so that each job gets through the bags in time, and can't be with one fewer.
spec fn keeps_up_with_none_spare(given: Situation, bags: Int, helpers: Int) -> Bool {
  any pace: Int {
    (pace - 1) * given.hours.units < bags * 10 <= pace * given.hours.units
      and crew.can_keep_up(helpers, pace, given.rates)
      and not crew.can_keep_up(helpers - 1, pace, given.rates)
  }
}

// Volunteers are never told that the aim is out of reach without being told why.
pub proof fn never_at_a_loss(given: Situation) {
  spec plan = Plan.of(given)
  claim if all(given, plan) returns advice { plan.outcome == :safe or not advice.is_empty() }

  plans.never_above_the_record(given)
}

// Spares take no sand or time, so they never change the advice.
pub proof fn spares_change_no_advice(given: Situation, percent: Percent) {
  spec spared = Situation { ..given, spares: percent }
  claim all(spared, Plan.of(spared)) == all(given, Plan.of(given))

  plans.spares_change_no_plan(given, percent)
  plans.spares_change_no_plan(given.with_best_division(), percent)
  prove spared.with_best_division() == Situation { ..given.with_best_division(), spares: percent }
  prove spared.full_barrier() == given.full_barrier()
  prove spared.bags_laid() == given.bags_laid()
  prove spared.bags_of_sand_left() == given.bags_of_sand_left()
  prove spared.bags_in_time() == given.bags_in_time()
  spec bags = tally.total_lacking(given.full_barrier())
  spec plan = Plan.of(given)
  prove helpers_to_lay(spared, bags) == helpers_to_lay(given, bags)
  prove if not given.has_time_for(bags) {
    ways_to_be_in_time(spared, plan, bags) == ways_to_be_in_time(given, plan, bags)
  }
}

fn ways_to_be_in_time(given: Situation, plan: Plan, bags: Int) -> List<Advice> {
  proved require not given.has_time_for(bags)
  claim not result.is_empty() and every way in result { keeps_its_promise(given, bags, way) }
  claim every way in result {
    way is :fill_job(_) | :divide_best(_) | :divide_in_time | :find_helpers(_) | :find_time(_)
  }

  claim every job: Job { result.has(:fill_job(job)) == (given.crew.on(job) == 0) }
  claim result.any(way => way is :find_time(_)) == (given.pace() > 0)
  claim if given.with_best_division().has_time_for(bags) {
    result.any(way => way is :divide_best(_) | :divide_in_time)
  } else {
    given.hours.units == 0 or result.any(way => way is :find_helpers(_))
  }

  var ways: List<Advice> = Job.all.filter(job => given.crew.on(job) == 0).map(job => :fill_job(job))

  // A better division may not raise the level yet, if the sand or an end is holding it down.
  divided = given.with_best_division()
  at_best = Plan.of(divided).protection.level
  if at_best > plan.protection.level {
    ways.push(:divide_best(at_best))
  } else if bags <= divided.bags_in_time() {
    ways.push(:divide_in_time)
  }

  if helpers_to_lay(given, bags) is some(helpers) {
    prove every way in ways { keeps_its_promise(given, bags, way) }
    proof enough_helpers_are_in_time(given, bags, helpers)
    if helpers > given.crew.size() { ways.push(:find_helpers(helpers - given.crew.size())) }
  }

  if schedule.minutes_for(bags, given.pace()) is some(minutes) {
    prove keeps_its_promise(given, bags, :find_time(minutes))
    ways.push(:find_time(minutes))
  }

  ways
}

proof fn enough_helpers_are_in_time(given: Situation, bags: Int, helpers: Int) {
  require helpers >= 0 and is_fewest_to_lay(given, bags, helpers)
  claim helpers > given.crew.size() or given.with_best_division().has_time_for(bags)

  // Helpers beyond those that are needed can't make the best division slower.
  prove if helpers <= given.crew.size() {
    crew.best_division(helpers, given.rates).pace(given.rates) <= given.with_best_division().pace()
  }
}

// The fewest helpers who could lay the bags in the time left.
fn helpers_to_lay(given: Situation, bags: Int) -> Int? {
  claim (result is none) == (given.hours.units == 0)
  claim if result is some(helpers) {
    is_fewest_to_lay(given, bags, helpers) and keeps_up_with_none_spare(given, bags, helpers)
  }

  if given.hours.units == 0 { return none }
  crew.helpers_for(Size((bags * 10).ceil_div(given.hours.units)), given.rates)
}

// The sand that some bags take, in tenths of a cubic meter and rounded up.
pub fn sand_for(given: Situation, bags: Int) -> Int {
  require bags >= 0
  spec volume = bags * (given.bag.length * given.bag.width * given.bag.thickness)
  claim (result - 1) * 100_000 < volume <= result * 100_000

  (bags * given.bag.volume()).ceil_div(sand_unit)
}
