// The moment of the work that the side view shows. It's the finished barrier, unless someone is
// looking at how it goes up.
import ./rules/snapshot { Minute, Snapshot }
import ./state

// However long the work is, it's played in this many milliseconds.
const playing_time = 7000.0

var chosen_minute: Int? = none

pub live last_minute =
  state.current_plan.minutes_to_lay(state.current_plan.barrier.courses, state.given.pace())

pub live minute = min(@chosen_minute else @last_minute, @last_minute)

live shown = Snapshot.at(state.given, state.current_plan, Minute(@minute))
pub live bags_added = @shown.bags_added
pub live progress = @shown.progress
pub live protection = @shown.protection
pub live lowest_place = @shown.lowest_place(state.given, state.current_plan)
pub live unfinished_course = @shown.unfinished_course(state.current_plan)

// A changed plan is shown finished, so that the picture agrees with the verdict.
task show_changes {
  restart on state.given

  play.stop()
  @chosen_minute = none
}

pub fn go_to(target: Int) {
  play.stop()
  @chosen_minute = target
}

pub fn pause() { play.stop() }

pub action play() {
  restart if running

  var position = if @minute == @last_minute { 0.0 } else { F64(@minute) }
  var last_frame = await Window.next_frame()
  while position < F64(@last_minute) {
    @chosen_minute = position.to_int()
    now = await Window.next_frame()

    // A hidden tab gets no frames, so the gap between two is limited.
    position += F64(@last_minute) * min(now - last_frame, 250.0) / playing_time
    last_frame = now
  }

  @chosen_minute = none
}
