// The whole barrier, as it would be seen from the clinic, with the water behind it.
import ../drawing/frame { Frame, end_room, left_edge }
import ../drawing/shapes
import ../rules/barrier { Barrier, Courses }
import ../replay
import ../rules/runs { Run }
import ../rules/situation { Situation }
import ../rules/survey { End }
import ../state
import ../words { say }
import ./replay_controls { ReplayControls }
import ./side_marks { SideMarks }
import ./top_view { TopView }

pub view SideView() {
  var width = picture_width()

  // The scale holds still during a drag, so that the handle stays under the pointer.
  live frame = Frame.around(state.settled, @width)

  task follow_window {
    loop {
      await Window.wait_for(["resize"])
      @width = picture_width()
    }
  }

  <section class="panel">
    <header><h2>{say(:side_heading)}</h2><ReplayControls/></header>
    <div id="side-view" dir="ltr">
      <svg
        viewBox="0 0 {@frame.width} {@frame.height}"
        role="img"
        aria-label={say(:side_description)}
      >
        <rect class="sky" width={@frame.width} height={@frame.height}/>
        <Water frame={@frame} level={state.given.water}/>
        <Scale frame={@frame}/>
        <Bags
          frame={@frame}
          barrier={state.current_plan.barrier}
          courses_done={replay.progress.courses_done}
          unfinished={replay.unfinished_course}
        />
        <MissingBags
          frame={@frame}
          full={state.given.full_barrier()}
          from={state.current_plan.barrier.courses}
        />
        <LaidBags frame={@frame} barrier={state.current_plan.barrier}/>
        <Level frame={@frame} level={state.given.water} class="waterline"/>
        <Level frame={@frame} level={state.given.aim()} class="aim"/>
        <Ground frame={@frame} given={state.given}/>
      </svg>
      <SideMarks frame={@frame}/>
    </div>
    <TopView
      frame={@frame}
      barrier={state.current_plan.barrier}
      courses_done={replay.progress.courses_done}
    />
    <footer><Legend/><p class="hint">{say(:side_hint)}</p></footer>
  </section>
}

// About how many pixels wide app.css makes the picture. It's scaled to fit, so this only has to be
// near enough to keep its writing at a good size.
fn picture_width() -> F64 {
  window = Window.size().0
  F64(if window >= 1056 { min(window, 1440) - 500 } else { max(window - 50, 240) })
}

view Legend() {
  <ul class="legend">
    if state.given.has_record() {
      <li><i class="key laid"></i>{say(:key_laid)}</li>
      <li><i class="key begun"></i>{say(:key_begun)}</li>
    }
    <li>
      <i class="key to-lay"></i>
      {say(if state.given.has_record() { :to_lay } else { :key_in_time })}
    </li>
    if state.current_plan.stops_short(state.given) {
      <li><i class="key missing"></i>{say(:key_missing)}</li>
    }
    <li><i class="key flood"></i>{say(:water_label(state.given.water))}</li>
    <li><i class="key aimed"></i>{say(:aim_label(state.given.aim()))}</li>
  </ul>
}

view Scale(frame: Frame) {
  <text class="tick" x={left_edge - 6.0} y="14">{say(:cm)}</text>
  for level in frame.ticks() {
    <Level frame={frame} level={level} class="rule"/>
    <text class="tick" x={left_edge - 6.0} y={frame.y(level) + 4.0}>"{level}"</text>
  }
}

// The bags to lay, as far as the playback has got.
view Bags(frame: Frame, barrier: Barrier, courses_done: Size, unfinished: [Run]) {
  for course in 0..min(courses_done + 1, barrier.courses) {
    added: List<Run> = if course < courses_done {
      runs.to_lay(barrier, course)
    } else {
      copy unfinished
    }
    for i, run in added key i {
      <path class="shadow" d={shapes.band(frame, barrier, course, run)}/>
      <path
        class="bags"
        style.--depth="{shapes.depth(barrier, course)}%"
        d={shapes.run_of_bags(frame, barrier, course, run)}
      />
    }
  }
}

// The recorded bags are dark, and striped where their course has to be widened. So they can be told
// from the others without color.
view LaidBags(frame: Frame, barrier: Barrier) {
  <pattern
    id="begun"
    width="7"
    height="7"
    patternUnits="userSpaceOnUse"
    patternTransform="rotate(45)"
  >
    <rect class="gap" width="7" height="7"/><rect class="stripe" width="3.5" height="7"/>
  </pattern>
  for course in 0..barrier.recorded_courses() {
    for is_begun in [false, true] {
      parts = runs.on_stretches(barrier, course, stretch => {
        barrier.laid_across(stretch, course) > 0
          and (barrier.across_to_add(stretch, course) > 0) == is_begun
      })
      for i, run in parts key i {
        <path class="shadow" d={shapes.band(frame, barrier, course, run)}/>
        <path
          class="recorded"
          class.begun={is_begun}
          d={shapes.run_of_bags(frame, barrier, course, run)}
        />
      }
    }
  }
}

// The outlines of the courses that the aim calls for, but that can't be reached.
view MissingBags(frame: Frame, full: Barrier, from: Courses) {
  for course in from..full.courses {
    for i, run in runs.of_course(full, course) key i {
      <path class="missing" d={shapes.run_of_bags(frame, full, course, run)}/>
    }
  }
}

// The water also runs up the scale, like a gauge, since a good barrier hides the rest of it.
view Water(frame: Frame, level: Int) {
  top = frame.y(level)

  <rect class="water" x="0" y={top} width={frame.width} height={frame.height - top}/>
}

view Level(frame: Frame, level: Int, ...line) {
  <line x1={left_edge} x2={frame.width} y1={frame.y(level)} y2={frame.y(level)} .../>
}

view Ground(frame: Frame, given: Situation) {
  stretches = given.survey.stretches()

  if not given.survey.is_ring() {
    <Wall frame={frame} end={given.survey.start} left={left_edge}/>
    <Wall frame={frame} end={given.survey.finish} left={frame.width - end_room}/>
  }
  <linearGradient id="soil" x2="0" y2="1">
    <stop class="topsoil" offset="0"/><stop class="subsoil" offset="1"/>
  </linearGradient>
  <path class="earth" d={shapes.earth(frame, stretches)}/>
  <path class="surface" d={shapes.surface(frame, stretches)}/>
}

view Wall(frame: Frame, end: End, left: F64) {
  level = end.closed_to() else return
  top = frame.y(level).clamp(0.0, frame.height)

  <rect class="wall" x={left} y={top} width={end_room} height={frame.height - top}/>
}
