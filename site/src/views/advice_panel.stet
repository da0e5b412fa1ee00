import icons { Icon }
import ../entry { write_tenths }
import ../rules/advice as advising { Advice }
import ../rules/protection { Protection }
import ../rules/survey
import ../rules/tally
import ../state
import ../words { Say, say }

pub view AdvicePanel() {
  live advice = advising.all(state.given, state.current_plan)
  live full = state.given.full_barrier()
  live bags = tally.total_of(@full)
  live sand = write_tenths(advising.sand_for(state.given, @bags))
  live is_safe = state.current_plan.outcome == :safe

  <section class="panel advice">
    <h2>
      {say(if @is_safe { :aim_reached } else { :to_reach(state.given.aim()) })}
    </h2>
    <p>
      {say(
        if @bags == 0 { :no_barrier_needed } else { :full_barrier(@full.courses, @bags, @sand) }
      )}
    </p>
    <ul>
      for i, item in @advice key i {
        <li class.urgent={item is :close_end(_) | :too_tall(_)}>
          <AdviceIcon advice={item}/>
          <span>{say(wording(item))}</span>
          if item is :divide_best(_) {
            <button class="primary" on.click={state.divide_best()}>{say(:divide_them)}</button>
          }
        </li>
      }
    </ul>
    <p class="hint">{say(:caution)}</p>
  </section>
}

view AdviceIcon(advice: Advice) {
  match advice {
    :close_end(_) | :too_tall(_) => <Icon name={icons.triangle_alert}/>
    :divide_best(_) => <Icon name={icons.shuffle}/>
    :find_helpers(_) => <Icon name={icons.users}/>
    :find_time(_) => <Icon name={icons.clock}/>
    :find_sand(_) => <Icon name={icons.shovel}/>
  }
}

fn wording(advice: Advice) -> Say {
  match advice {
    :close_end(Protection { level, at: :open_end(peg) }) =>
      :close_open_end(survey.letter(peg), level)
    :close_end(Protection { level, at: :wall(peg) }) => :raise_wall(survey.letter(peg), level)
    :close_end(_) => panic("the crest isn't an end")
    :divide_best(level) => :dividing_gives(level)
    :find_helpers(more) => :find_helpers(more)
    :find_time(minutes) => :find_time(say(words.duration(minutes)))
    :find_sand(more) => :find_sand(write_tenths(more))
    :too_tall(height) => :too_tall(height)
  }
}
