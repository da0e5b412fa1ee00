import icons { Icon }
import ../rules/advice as advising { Advice }
import ../rules/tally
import ../sentences
import ../state
import ../words { say }
import ./prose { Prose }

pub view AdvicePanel() {
  live advice = advising.all(state.given, state.current_plan)
  live bags = tally.total_lacking(state.given.full_barrier())
  live has_record = state.given.has_record()
  live reaches_aim = state.current_plan.protection.level >= state.given.aim()

  <section class="panel advice">
    <h2>
      <Prose text={say(if @reaches_aim { :aim_reached } else { :to_reach(state.given.aim()) })}/>
    </h2>
    <p><Prose text={say(sentences.about_full_barrier(state.given))}/></p>
    if @bags > 0 {
      (in_time, of_sand) = (state.given.bags_in_time(), state.given.bags_of_sand_left())
      <Supply label={say(:time_for(in_time))} has={in_time} needs={@bags}/>
      <Supply
        label={say(if @has_record { :sand_left_for(of_sand) } else { :sand_for(of_sand) })}
        has={of_sand}
        needs={@bags}
      />
    }
    <ul>
      for i, item in @advice key i {
        <li class.urgent={item.is_warning()}>
          <AdviceIcon advice={item}/>
          <span><Prose text={say(sentences.about_advice(item))}/></span>
          if item is :divide_best(_) | :divide_in_time {
            <button class="primary" on.click={state.divide_best()}>{say(:divide_them)}</button>
          }
        </li>
      }
    </ul>
    <p class="hint">{say(:caution)}</p>
  </section>
}

view Supply(label: Str, has: Int, needs: Int) {
  <div class="supply" class.short={has < needs}>
    <span>{label}</span>
    <b>
      {say(if has < needs { :bags_short(needs - has) } else { :bags_spare(has - needs) })}
    </b>
    <div class="track"><i style.width="{min(100 * has / needs, 100)}%"></i></div>
  </div>
}

view AdviceIcon(advice: Advice) {
  match advice {
    :close_end(_) | :too_tall(_) | :laid_too_tall(_) => <Icon name={icons.triangle_alert}/>
    :measure_wall(_) | :measure_way_back(_) => <Icon name={icons.ruler}/>
    :fill_job(_) => <Icon name={icons.user_plus}/>
    :divide_best(_) | :divide_in_time => <Icon name={icons.shuffle}/>
    :find_helpers(_) => <Icon name={icons.users}/>
    :find_time(_) => <Icon name={icons.clock}/>
    :find_sand(_) => <Icon name={icons.shovel}/>
  }
}
