// What lies over the side view's picture: the pegs and the water, which can be dragged, and the
// lowest point.
import icons { Icon }
import ../drawing/frame as frames { Frame }
import ../refusals
import ../replay
import ../rules/plan
import ../rules/runs
import ../rules/survey
import ../state
import ../words { say }
import ./handle { Handle }

pub view SideMarks(frame: Frame) {
  ground = state.given.survey
  places = runs.peg_places(ground.stretches())
  lowest = replay.protection.level
  outcome = plan.outcome(state.given, state.current_plan.barrier, lowest)
  lowest_across = frame.percent_across(replay.lowest_place)

  // The water's handle keeps to the side that the lowest point's label isn't on.
  <Handle
    frame={frame}
    level={state.given.water}
    label={say(:water_handle)}
    class="tag water-handle"
    class.on-left={lowest_across > 50.0}
    on.move={state.preview(it => it.water = value)}
  >
    <span class="words">{say(:water_label(state.given.water))}</span>
    <Icon name={icons.chevrons_up_down}/>
  </Handle>

  // A ring has one more place than it has pegs, where it comes back to the first.
  for i, place in places key i {
    peg = Size(i % ground.pegs.size)
    <Handle
      frame={frame}
      level={ground.pegs[peg].ground}
      label={say(:peg_named(survey.letter(peg)))}
      class="peg"
      style.left="{frame.percent_across(place)}%"
      on.move={state.preview(it => it.survey.pegs[peg].ground = value)}
    >
      {survey.letter(peg)}
      <small>{say(:in_cm(ground.pegs[peg].ground))}</small>
    </Handle>
  }

  <div
    class="lowest"
    data-outcome={refusals.rate(outcome).name}
    style.left="{lowest_across}%"
    style.top="{frame.percent_down(lowest)}%"
  >
    // The label slides so that it stays inside the picture.
    <span class="tag" style.translate="{-lowest_across}% 0">{say(:lowest_label(lowest))}</span>
  </div>
}
