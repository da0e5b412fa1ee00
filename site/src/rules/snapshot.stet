// How things stand partway through the work, for playing it back.
import ./barrier { Courses, most_courses }
import ./plan as plans { Plan }
import ./protection { Protection }
import ./runs { Run }
import ./schedule { Progress }
import ./situation { Situation }
import ./tally

// Counted from now. The work that's left takes 240 hours at most.
pub type Minute = Int where 0 <= it <= 240 * 60

// `bags_added` and `progress` are of the plan's bags to lay. `standing` also counts the record.
pub data Snapshot {
  bags_added: Size,
  progress: Progress,
  standing: Courses,
  protection: Protection,
}

pub fn Snapshot.at(given: Situation, plan: Plan, minute: Minute) -> Snapshot {
  require plan.to_lay.by_course.size == plan.barrier.courses

  // The bags that are added are as many as the pace allows, until the plan has no more.
  spec could_lay = given.pace() * minute
  claim result.bags_added <= plan.to_lay.total and result.bags_added * 60 <= could_lay
  claim result.bags_added == plan.to_lay.total or could_lay < (result.bags_added + 1) * 60

  // The courses that count are those whose last bag is down.
  spec by_course = plan.to_lay.by_course
  spec done = result.progress.courses_done
  claim done <= by_course.size
    and by_course[..done].sum() + result.progress.in_next == result.bags_added
  claim result.progress.in_next >= 0
  claim done == by_course.size or result.progress.in_next < by_course[done]

  // The level is that of the lowest point. That's the top of the highest barrier that those courses
  // and the record complete, or else a lower end.
  claim result.standing == plan.barrier.courses_standing(done)
  claim result.protection == Protection.of(
    given.survey,
    plan.barrier.floor + result.standing * plan.barrier.bag.thickness,
  )
  claim never panics

  bags_added = Size(min(given.pace() * minute / 60, plan.to_lay.total))
  progress = Progress.after(bags_added, plan.to_lay.by_course)
  standing = plan.barrier.courses_standing(Courses(progress.courses_done))
  protection = Protection.of(given.survey, plan.barrier.level_of(standing))
  Snapshot { bags_added, progress, standing, protection }
}

// What has been added so far to the course that's under way.
pub fn Snapshot.unfinished_course(self, plan: Plan) -> List<Run> {
  course = @progress.courses_done
  bags = plan.to_lay.by_course.get(course) else return []
  runs.added_part(runs.to_lay(plan.barrier, Courses(course)), @progress.in_next, bags)
}

// Where the protection is lowest, in centimeters from peg A.
pub fn Snapshot.lowest_place(self, given: Situation, plan: Plan) -> Int {
  places = runs.peg_places(plan.barrier.stretches)
  if @protection.at is :open_end(peg) | :wall(peg) { return places[peg] }

  // The course that's under way is the top one, unless it's only widening recorded bags. The gap
  // in a top course begins just past its last bag.
  is_on_top = @standing == @progress.courses_done
  if is_on_top and @unfinished_course(plan).last() is some(run) { return run.to }

  places[@weakest_peg(given)]
}

// The lowest peg on a stretch that keeps the next barrier up from standing. Elsewhere, the recorded
// bags may stand higher.
fn Snapshot.weakest_peg(self, given: Situation) -> Size {
  ground = given.survey
  next = given.barrier(min(@standing + 1, most_courses))
  courses = List.filled_by(next.courses, course => Courses(course))[@progress.courses_done..]

  var pegs = List<Size>()
  for peg, stretch in next.stretches {
    if courses.any(course => next.bags_lacking(stretch, course) > 0) {
      pegs.extend([peg, ground.peg_after(peg)])
    }
  }

  pegs.min_by(peg => (ground.pegs[peg].ground, peg)) else ground.lowest_peg()
}

// The harm would be to show a level that the bags don't yet hold. For any water up to the level
// that's shown, a barrier that high lacks no bag but in courses that there has been time to finish.
pub proof fn never_ahead_of_the_work(given: Situation, plan: Plan, minute: Minute, water: Int) {
  require plan == Plan.of(given)
  require plan.barrier.floor < water <= Snapshot.at(given, plan, minute).protection.level

  spec course = (water - 1 - plan.barrier.floor) / plan.barrier.bag.thickness
  claim water <= plan.protection.level and 0 <= course < plan.barrier.courses

  spec done = Snapshot.at(given, plan, minute).progress.courses_done
  spec standing = Snapshot.at(given, plan, minute).standing
  claim course < standing and given.barrier(standing).is_complete_above(done)
  claim plan.to_lay.by_course[..done].sum() * 60 <= given.pace() * minute
}

// With no record, the level is just the top of the courses that there has been time to finish.
pub proof fn only_work_counts_on_bare_ground(given: Situation, plan: Plan, minute: Minute) {
  require plan == Plan.of(given) and every peg in given.survey.pegs { peg.laid.is_empty() }

  spec moment = Snapshot.at(given, plan, minute)
  claim moment.standing == moment.progress.courses_done

  // Any higher barrier would lack its top course on the lowest ground.
  spec standing = plan.barrier.with_courses(moment.standing)
  spec lowest = standing.stretches[min(given.survey.lowest_peg(), standing.stretches.size - 1)]
  prove lowest.low() == standing.floor and lowest.laid.is_empty()
  if moment.standing > 0 {
    spec top = moment.standing - 1
    prove standing.bags_along(lowest, top) > 0 and standing.bags_across(top) > 0
    prove standing.bags_lacking(lowest, top) > 0
  }
}

// The playback starts at "Protected now".
pub proof fn starts_at_what_stands(given: Situation, plan: Plan) {
  require plan == Plan.of(given)

  claim Snapshot.at(given, plan, 0).protection == plan.now

  spec start = Snapshot.at(given, plan, 0)
  spec done = start.progress.courses_done
  spec standing = given.standing_barrier()
  tally.complete_if_none_lacking(plan.barrier)
  tally.complete_if_none_lacking(standing)
  tally.complete_if_none_lacking(given.barrier(start.standing))

  // The courses that count as done lacked nothing, so they lack nothing for a lower barrier either.
  prove every course in 0..done { plan.to_lay.by_course[course] == 0 }
  prove every course in 0..done {
    every stretch in plan.barrier.stretches {
      plan.barrier.with_courses(start.standing).bags_lacking(stretch, course) == 0
    }
  } by {
    barrier.lower_lacks_no_more(plan.barrier, start.standing, stretch, course)
  }

  prove start.standing == standing.courses
}

pub proof fn never_falls(given: Situation, plan: Plan, earlier: Minute, later: Minute) {
  require plan == Plan.of(given) and earlier <= later

  claim Snapshot.at(given, plan, earlier).protection.level
    <= Snapshot.at(given, plan, later).protection.level

  spec first = Snapshot.at(given, plan, earlier)
  spec second = Snapshot.at(given, plan, later)

  prove first.progress.courses_done <= second.progress.courses_done
  prove first.standing <= second.standing
}

// When the time is up, the playback agrees with the verdict.
pub proof fn ends_at_the_verdict(given: Situation, plan: Plan, minute: Minute) {
  require plan == Plan.of(given)
  require minute >= plan.minutes_to_lay(plan.barrier.courses, given.pace())

  claim Snapshot.at(given, plan, minute).bags_added == plan.to_lay.total
  claim Snapshot.at(given, plan, minute).protection == plan.protection
}
