import icons { Icon }
import ../entry { write_tenths }
import ../rules/advice as advising { Advice }
import ../rules/protection { Protection }
import ../rules/situation { Situation }
import ../rules/survey
import ../rules/tally
import ../state
import ../words { Say, say }
import ./crew_panel { job_name }
import ./prose { Prose }

pub view AdvicePanel() {
  live advice = advising.all(state.given, state.current_plan)
  live bags = tally.total_lacking(state.given.full_barrier())
  live has_record = state.given.has_record()
  live reaches_aim = state.current_plan.protection.level >= state.given.aim()

  <section class="panel advice">
    <h2>
      <Prose text={say(if @reaches_aim { :aim_reached } else { :to_reach(state.given.aim()) })}/>
    </h2>
    <p><Prose text={say(summary(state.given))}/></p>
    if @bags > 0 {
      (in_time, of_sand) = (state.given.bags_in_time(), state.given.bags_of_sand_left())
      <Supply label={say(:time_for(in_time))} has={in_time} needs={@bags}/>
      <Supply
        label={say(if @has_record { :sand_left_for(of_sand) } else { :sand_for(of_sand) })}
        has={of_sand}
        needs={@bags}
      />
    }
    <ul>
      for i, item in @advice key i {
        <li class.urgent={item.is_warning()}>
          <AdviceIcon advice={item}/>
          <span><Prose text={say(wording(item))}/></span>
          if item is :divide_best(_) | :divide_in_time {
            <button class="primary" on.click={state.divide_best()}>{say(:divide_them)}</button>
          }
        </li>
      }
    </ul>
    <p class="hint">{say(:caution)}</p>
  </section>
}

view Supply(label: Str, has: Int, needs: Int) {
  <div class="supply" class.short={has < needs}>
    <span>{label}</span>
    <b>
      {say(if has < needs { :bags_short(needs - has) } else { :bags_spare(has - needs) })}
    </b>
    <div class="track"><i style.width="{min(100 * has / needs, 100)}%"></i></div>
  </div>
}

view AdviceIcon(advice: Advice) {
  match advice {
    :close_end(_) | :too_tall(_) | :laid_too_tall(_) => <Icon name={icons.triangle_alert}/>
    :measure_wall(_) | :measure_way_back(_) => <Icon name={icons.ruler}/>
    :fill_job(_) => <Icon name={icons.user_plus}/>
    :divide_best(_) | :divide_in_time => <Icon name={icons.shuffle}/>
    :find_helpers(_) => <Icon name={icons.users}/>
    :find_time(_) => <Icon name={icons.clock}/>
    :find_sand(_) => <Icon name={icons.shovel}/>
  }
}

// What the full barrier lacks.
pub fn summary(given: Situation) -> Say {
  full = given.full_barrier()
  if full.courses == 0 { return :no_barrier_needed }

  bags = tally.total_lacking(full)
  if bags == 0 { return :full_stands }

  sand = write_tenths(advising.sand_for(given, bags))
  if given.has_record() {
    :full_lacks(full.courses, bags, sand)
  } else {
    :full_barrier(full.courses, bags, sand)
  }
}

pub fn wording(advice: Advice) -> Say {
  match advice {
    :close_end(Protection { level, at: :open_end(peg) }) =>
      :close_open_end(survey.letter(peg), level)
    :close_end(Protection { level, at: :wall(peg) }) => :raise_wall(survey.letter(peg), level)
    :close_end(_) => panic("the crest isn't an end")
    :measure_wall(peg) => :measure_wall(survey.letter(peg))
    :measure_way_back(peg) => :measure_way_back(survey.letter(peg))
    :fill_job(job) => :fill_job(say(job_name(job)))
    :divide_best(level) => :dividing_gives(level)
    :divide_in_time => :dividing_is_enough
    :find_helpers(more) => :find_helpers(more)
    :find_time(minutes) => :find_time(say(words.duration(minutes)))
    :find_sand(more) => :find_sand(write_tenths(more))
    :too_tall(height) => :too_tall(height)
    :laid_too_tall(height) => :laid_too_tall(height)
  }
}
