// The barrier to build. A wide base that's left unfinished holds back less than a smaller barrier
// that's complete, so the plan is the highest one that can be finished. Bags that are already
// laid count toward it.
import ./barrier { Barrier, Courses }
import ./crew { Pace }
import ./protection { Protection }
import ./runs
import ./schedule
import ./situation { Situation }
import ./spares { Percent }
import ./survey { End, Stretch, Survey }
import ./tally { Tally }

// `thin` is above the water, but by less than the margin. `too_tall` is above it by any amount, on
// a barrier that may burst.
pub type Outcome = safe | thin | too_tall | flooded

// `laid` has the recorded bags, and `to_lay` those that the barrier still lacks. `now` is the
// protection before any more are down.
pub data Plan {
  barrier: Barrier,
  to_lay: Tally,
  laid: Tally,
  now: Protection,
  protection: Protection,
  outcome: Outcome,
}

pub fn Plan.of(given: Situation) -> Plan {
  // It can be finished with the time and the sand that there are.
  claim result.barrier == given.barrier(result.barrier.courses)
  claim result.to_lay.total == tally.total_lacking(result.barrier)
    and given.allows(result.to_lay.total)

  // The counts by course and by stretch are this barrier's too, and not just their total.
  claim result.to_lay == Tally.lacking(result.barrier)
  claim result.laid == Tally.laid(result.barrier) and result.laid.total == given.bags_laid()

  // It's never lower than the barrier that stands. Beyond that, it goes no higher than the aim
  // calls for, and stops short only if nothing higher can be finished.
  spec standing = given.standing_barrier()
  claim standing.courses
    <= result.barrier.courses
    <= max(given.full_barrier().courses, standing.courses)
  claim every higher: Courses {
    if result.barrier.courses < higher <= given.full_barrier().courses {
      not given.allows(tally.total_lacking(given.barrier(higher)))
    }
  }

  // The verdict goes by the lowest point, and a barrier that's only level with the water fails.
  claim result.protection == Protection.of(given.survey, result.barrier.crest())
  claim result.now == Protection.of(given.survey, standing.crest())
  claim (result.outcome == :flooded) == (result.protection.level <= given.water)

  // Above the water, it's the highest course, planned or recorded, that decides whether it can be
  // trusted.
  spec height = max(result.barrier.courses, result.barrier.recorded_courses()) * given.bag.thickness
  claim (result.outcome == :too_tall) == (result.protection.level > given.water and height > 150)
  claim (result.outcome == :safe)
    == (result.protection.level >= given.water + given.margin and height <= 150)

  // The claims above are about calls that return, so no entry may make it panic.
  claim never panics

  stands = given.standing_barrier()
  barrier = given.barrier(reachable_courses(given, stands.courses))
  protection = Protection.of(given.survey, barrier.crest())
  Plan {
    barrier,
    to_lay: Tally.lacking(barrier),
    laid: Tally.laid(barrier),
    now: Protection.of(given.survey, stands.crest()),
    protection,
    outcome: outcome(given, barrier, protection.level),
  }
}

pub fn Plan.stops_short(self, given: Situation) -> Bool {
  @barrier.courses < given.full_barrier().courses
}

// No shortage goes untold, and none is made up. The plan stops short just when the time or the sand
// doesn't cover the bags that the full barrier lacks.
pub proof fn short_just_when_supplies_are(given: Situation) {
  spec full = given.full_barrier()
  claim Plan.of(given).stops_short(given) == not given.allows(tally.total_lacking(full))

  // If more than the full barrier stands, the full one lacks nothing either.
  spec standing = given.standing_barrier()
  if full.courses < standing.courses {
    tally.complete_if_none_lacking(standing)
    tally.complete_if_none_lacking(full)
    prove every course in 0..full.courses {
      every stretch in full.stretches { full.bags_lacking(stretch, course) == 0 }
    } by {
      barrier.lower_lacks_no_more(standing, full.courses, stretch, course)
    }
  }
}

// How long the first few courses take, in minutes from now.
pub fn Plan.minutes_to_lay(self, courses: Size, pace: Pace) -> Int {
  // It's the first whole minute by which their bags can all be down.
  spec bags = @to_lay.by_course[..courses].sum()
  claim result * pace >= bags * 60 and (result == 0 or (result - 1) * pace < bags * 60)

  schedule.minutes_for(@to_lay.by_course[..courses].sum(), pace)
    else panic("a plan has only bags that can be laid")
}

// A crew that lays nothing is given no bags, and the time that's shown for the whole barrier is
// within the hours that are left.
pub proof fn done_in_time(given: Situation, plan: Plan) {
  require plan == Plan.of(given)

  claim given.pace() > 0 or plan.to_lay.total == 0
  claim if plan.minutes_to_lay(plan.barrier.courses, given.pace()) returns minutes {
    minutes <= given.minutes_left()
  }

  prove plan.to_lay.by_course[..plan.barrier.courses] == plan.to_lay.by_course
}

fn reachable_courses(given: Situation, standing: Courses) -> Courses {
  most_bags = given.most_bags()
  var courses = max(given.full_barrier().courses, standing)
  while courses > standing and tally.total_lacking(given.barrier(courses)) > most_bags {
    courses -= 1
  }

  courses
}

pub fn outcome(given: Situation, planned: Barrier, protected_to: Int) -> Outcome {
  // This holds at any level, so it covers the playback's mark too.
  claim result != :safe
    or max(planned.courses, planned.recorded_courses()) * planned.bag.thickness <= 150

  if protected_to <= given.water { return :flooded }
  if planned.is_too_tall() { return :too_tall }
  if protected_to >= given.aim() { :safe } else { :thin }
}

// The harm that must never happen is that water finds a way in below the reported level. Wherever
// the ground is under such water, a course of bags stands at the water's surface.
pub proof fn no_way_through(
  given: Situation,
  plan: Plan,
  water: Int,
  stretch: Stretch,
  along: Int,
) {
  require plan == Plan.of(given) and water <= plan.protection.level
  require given.survey.stretches().has(stretch)
  require 0 <= along < stretch.length and stretch.is_below(along, water)

  spec barrier = plan.barrier
  spec course = (water - 1 - barrier.floor) / barrier.bag.thickness
  claim 0 <= course < barrier.courses
  claim barrier.level_of(course) < water <= barrier.level_of(course) + barrier.bag.thickness
  claim along < barrier.bags_along(stretch, course) * barrier.bag.length
  claim barrier.bags_across(course) >= 1

  // And there's the time and the sand for the bags of all such courses.
  claim given.allows(tally.bags_missing_from(barrier))

  prove barrier.floor <= stretch.low() < water
}

// Nor does it get past volunteers who go only by the column "Where, from peg A". Wherever the
// ground is under such water, the course at the water's surface lists that place.
pub proof fn no_gap_in_the_directions(
  given: Situation,
  plan: Plan,
  water: Int,
  peg: Size,
  past: Int,
) {
  require plan == Plan.of(given) and water <= plan.protection.level
  require peg < given.survey.stretches().size
  require 0 <= past < given.survey.stretches()[peg].length
  require runs.dips_below(given.survey.stretches()[peg], past, water)

  spec barrier = plan.barrier
  spec course = (water - 1 - barrier.floor) / barrier.bag.thickness
  spec place = runs.place_of_peg(given.survey.stretches(), peg) + past
  claim 0 <= course < barrier.courses
  claim barrier.level_of(course) < water <= barrier.level_of(course) + barrier.bag.thickness
  claim any run in runs.of_course(barrier, course) { run.from <= place < run.to }

  // It's the same place as in `no_way_through`, which measures from the stretch's low end.
  spec stretch = barrier.stretches[peg]
  spec along = if stretch.from <= stretch.to { past } else { stretch.length - 1 - past }
  no_way_through(given, plan, water, stretch, along)
  prove runs.dips_below(stretch, past, barrier.level_of(course) + barrier.bag.thickness)
  prove runs.cover(runs.of_course(barrier, course), place)
}

// A barrier that lacks no bag has its top course in the record.
pub proof fn never_above_the_record(given: Situation) {
  spec standing = given.standing_barrier()
  claim standing.courses <= standing.recorded_courses()

  tally.complete_if_none_lacking(standing)
  spec lowest = standing.stretches[min(given.survey.lowest_peg(), standing.stretches.size - 1)]
  prove lowest.low() == standing.floor
  if standing.courses > 0 {
    spec top = standing.courses - 1
    prove standing.bags_along(lowest, top) > 0 and standing.bags_across(top) > 0
    prove standing.bags_lacking(lowest, top) == 0
    prove standing.laid_across(lowest, top) > 0
  }
}

// Nobody is told that they're protected now by bags that aren't down. Wherever the ground is under
// water at or below that level, each course up to the water's surface is in that stretch's own
// record, and is wide enough for the water above it.
pub proof fn now_rests_on_laid_bags(
  given: Situation,
  water: Int,
  stretch: Stretch,
  along: Int,
  course: Courses,
) {
  spec standing = given.standing_barrier()

  require water <= Plan.of(given).now.level and given.survey.stretches().has(stretch)
  require standing.level_of(course) < water
  require 0 <= along < stretch.length
    and stretch.is_below(along, standing.level_of(course) + given.bag.thickness)

  claim standing.laid_across(stretch, course) * given.bag.width
    >= given.spread * (water - standing.level_of(course))

  tally.complete_if_none_lacking(standing)
  prove course < standing.courses and standing.bags_along(stretch, course) > 0
  prove standing.bags_lacking(stretch, course) == 0
  prove standing.laid_across(stretch, course) >= standing.bags_across(course)
}

// With no record, nothing stands, no sand is taken off, and a barrier lacks all of its bags.
pub proof fn starts_from_bare_ground(given: Situation, courses: Courses) {
  require every peg in given.survey.pegs { peg.laid.is_empty() }

  spec barrier = given.barrier(courses)
  claim given.standing_barrier().courses == 0 and barrier.recorded_courses() == 0
  claim given.bags_laid() == 0
  claim every stretch in barrier.stretches {
    every course: Courses {
      barrier.bags_lacking(stretch, course) == barrier.bags_in(stretch, course)
    }
  }

  never_above_the_record(given)
}

// Nobody is told that they're safe behind a barrier that may burst. A safe plan's crest is within
// 150 cm of the ground at every peg.
pub proof fn never_safe_if_tall(given: Situation, plan: Plan) {
  require plan == Plan.of(given) and plan.outcome == :safe

  claim every peg in given.survey.pegs { plan.barrier.crest() - peg.ground <= 150 }

  // Nor is any recorded bag higher than that.
  claim every stretch in plan.barrier.stretches {
    every course in 0..barrier.most_courses {
      plan.barrier.laid_across(stretch, course) == 0 or (course + 1) * given.bag.thickness <= 150
    }
  }
}

// Spares are empty sacks. They change neither the plan nor the level that it protects to.
pub proof fn spares_change_no_plan(given: Situation, percent: Percent) {
  claim Plan.of(Situation { ..given, spares: percent }) == Plan.of(given)
}

// Every plan is small enough for its spares to be counted.
pub proof fn spares_can_be_counted(given: Situation) {
  claim Plan.of(given).to_lay.total <= barrier.most_in_barrier
}

// Protection is never promised on a guess. Sealing an end whose wall nobody has measured leaves the
// whole plan as it was, whatever is at the other end.
pub proof fn no_wall_is_guessed(given: Situation, is_start: Bool) {
  spec ground = given.survey

  require (if is_start { ground.start } else { ground.finish }).wall_top is none

  spec sealed = if is_start {
    Survey { ..ground, start: End { meets_wall: true } }
  } else {
    Survey { ..ground, finish: End { meets_wall: true } }
  }

  claim Plan.of(Situation { ..given, survey: sealed }) == Plan.of(given)

  same_courses(given, sealed, ground)
}

// Nor does choosing a ring change the plan, while nobody has measured the way back.
pub proof fn no_way_back_is_guessed(given: Situation) {
  spec line = Survey { ..given.survey, wants_ring: false, has_way_back: false }
  spec ring = Survey { ..line, wants_ring: true }

  claim Plan.of(Situation { ..given, survey: ring }) == Plan.of(Situation { ..given, survey: line })

  same_courses(given, ring, line)
}

// The ends have no say in how high the bags go.
proof fn same_courses(given: Situation, one: Survey, other: Survey) {
  require one.pegs == other.pegs and one.stretches() == other.stretches()

  spec first = Situation { ..given, survey: one }
  spec second = Situation { ..given, survey: other }
  claim Plan.of(first).barrier == Plan.of(second).barrier

  prove every courses: Courses { first.barrier(courses) == second.barrier(courses) }
}
