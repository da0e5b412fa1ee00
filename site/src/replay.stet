// The moment of the work that the side view shows. It's the finished barrier, unless someone is
// looking at how it goes up.
import ./rules/barrier { Courses, most_courses }
import ./rules/plan as plans { Plan }
import ./rules/runs { Run }
import ./rules/schedule { Progress }
import ./rules/situation { Situation }
import ./rules/snapshot { Minute, Snapshot }
import ./state

// However long the work is, it's played in this many milliseconds.
const playing_time = 7000.0

var chosen_minute: Int? = none

pub live last_minute =
  state.current_plan.minutes_to_lay(state.current_plan.barrier.courses, state.given.pace())

pub live minute = min(@chosen_minute else @last_minute, @last_minute)

live shown = Snapshot.at(state.given, state.current_plan, Minute(@minute))
pub live bags_added = @shown.bags_added
pub live progress = @shown.progress
pub live protection = @shown.protection

// Where the protection is lowest, in centimeters from peg A. In a course that's half laid, that's
// just past its last bag.
pub live lowest_place = match @protection.at {
  :open_end(peg) | :wall(peg) => place_of(peg)
  :crest => (if @shown.standing == @progress.courses_done {
    @unfinished_course.last()?.to
  } else {
    none
  }) else place_of(weakest_peg(state.given, @shown))
}

// The part that's down of the course that's being laid.
pub live unfinished_course = added_part(state.current_plan, @progress)

fn place_of(peg: Size) -> Int { runs.peg_places(state.current_plan.barrier.stretches)[peg] }

// The lowest peg on a stretch that keeps the next barrier up from standing. Elsewhere, the recorded
// bags may stand higher.
fn weakest_peg(given: Situation, moment: Snapshot) -> Size {
  ground = given.survey
  next = given.barrier(min(moment.standing + 1, most_courses))
  courses = List.filled_by(next.courses, course => Courses(course))[moment.progress.courses_done..]

  var pegs = List<Size>()
  for peg, stretch in next.stretches {
    if courses.any(course => next.bags_lacking(stretch, course) > 0) {
      pegs.extend([peg, ground.peg_after(peg)])
    }
  }

  pegs.min_by(peg => (ground.pegs[peg].ground, peg)) else ground.lowest_peg()
}

fn added_part(plan: Plan, so_far: Progress) -> List<Run> {
  bags = plan.to_lay.by_course.get(so_far.courses_done) else return []
  runs.added_part(runs.to_lay(plan.barrier, Courses(so_far.courses_done)), so_far.in_next, bags)
}

// A changed plan is shown finished, so that the picture agrees with the verdict.
task show_changes {
  restart on state.given

  play.stop()
  @chosen_minute = none
}

pub fn go_to(target: Int) {
  play.stop()
  @chosen_minute = target
}

pub fn pause() { play.stop() }

pub action play() {
  restart if running

  var position = if @minute == @last_minute { 0.0 } else { F64(@minute) }
  var last_frame = await Window.next_frame()
  while position < F64(@last_minute) {
    @chosen_minute = position.to_int()
    now = await Window.next_frame()

    // A hidden tab gets no frames, so the gap between two is limited.
    position += F64(@last_minute) * min(now - last_frame, 250.0) / playing_time
    last_frame = now
  }

  @chosen_minute = none
}
