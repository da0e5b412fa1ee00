// The answer that the page exists to give: how high the protection will be when time runs out.
import locale
import page
import ../refusals
import ../rules/plan as plans { Plan }
import ../rules/situation { Situation }
import ../sentences
import ../state
import ../words { Say, say }
import ./prose { Prose }

pub view Verdict() {
  var held_height: F64? = none
  live plan = state.current_plan

  // If the verdict grew by a line during a drag, the picture below would jump from under the
  // pointer.
  task hold_height {
    restart on state.is_previewing

    @held_height = if state.is_previewing { page.rect(".verdict")?.height } else { none }
  }

  <section
    class="verdict"
    data-outcome={state.current_rating.name}
    style.height={if @held_height is some(height) { "{height}px" } else { "auto" }}
  >
    <p class="figure">
      <span>
        <Prose text={say(:protected_to(say(words.duration(state.given.minutes_left()))))}/>
      </span>
      <strong>{say(:in_cm(@plan.protection.level))}</strong>
    </p>
    <div role="status">
      <h2>{say(sentences.headline(state.current_rating))}</h2>
      if refusals.has_any {
        <ul>
          for refusal in refusals.standing key refusal.field {
            <li>{say(sentences.about_refusal(refusal))}</li>
          }
        </ul>
      }
      against_water = say(sentences.against_water(state.given, @plan))
      lowest_point = say(sentences.lowest_point(state.given, @plan))
      <p><Prose text="{against_water} {lowest_point}"/></p>
    </div>
    <Totals given={state.given} plan={@plan}/>
  </section>
}

view Totals(given: Situation, plan: Plan) {
  bags = locale.number(plan.to_lay.total)
  sand = say(:in_cubic_meters(sentences.sand_taken(given, plan)))
  time = sentences.time_taken(given, plan)

  <dl>
    if given.has_record() {
      <Figure label={:protected_now} text={say(:in_cm(plan.now.level))}/>
      <Figure label={:bags_laid} text={locale.number(plan.laid.total)}/>
      <Figure label={:bags_to_lay} text={bags}/>
      <Figure label={:sand_taken} text={sand}/>
      <Figure label={:time_taken} text={time}/>
    } else {
      <Figure label={:bags} text={bags}/>
      <Figure label={:sand_used} text={sand}/>
      <Figure label={:done_after} text={time}/>
    }
  </dl>
}

view Figure(label: Say, text: Str) { <div><dt>{say(label)}</dt><dd>{text}</dd></div> }
