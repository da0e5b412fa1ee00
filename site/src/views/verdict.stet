// The answer that the page exists to give: how high the protection will be when time runs out.
import locale
import page
import ../entry { write_tenths }
import ../refusals
import ../rules/advice
import ../rules/plan as plans { Plan }
import ../rules/rating { Rating }
import ../rules/situation { Situation }
import ../rules/survey
import ../state
import ../words { Say, say }
import ./prose { Prose }

pub view Verdict() {
  var held_height: F64? = none
  live plan = state.current_plan

  // If the verdict grew by a line during a drag, the picture below would jump from under the
  // pointer.
  task hold_height {
    restart on state.is_previewing

    @held_height = if state.is_previewing { page.rect(".verdict")?.height } else { none }
  }

  <section
    class="verdict"
    data-outcome={state.current_rating.name}
    style.height={if @held_height is some(height) { "{height}px" } else { "auto" }}
  >
    <p class="figure">
      <span>
        <Prose text={say(:protected_to(say(words.duration(state.given.minutes_left()))))}/>
      </span>
      <strong>{say(:in_cm(@plan.protection.level))}</strong>
    </p>
    <div role="status">
      <h2>{say(headline(state.current_rating))}</h2>
      if refusals.has_any {
        <ul>
          for refusal in refusals.standing key refusal.field {
            <li>{say(refusal.wording())}</li>
          }
        </ul>
      }
      <p>
        <Prose text="{say(against_water(state.given, @plan))} {say(lowest_point(state.given, @plan))}"/>
      </p>
    </div>
    <Totals given={state.given} plan={@plan}/>
  </section>
}

view Totals(given: Situation, plan: Plan) {
  bags = locale.number(plan.to_lay.total)
  sand = say(:in_cubic_meters(sand_to_use(given, plan)))
  time = time_to_take(given, plan)

  <dl>
    if given.has_record() {
      <Figure label={:protected_now} text={say(:in_cm(plan.now.level))}/>
      <Figure label={:bags_laid} text={locale.number(plan.laid.total)}/>
      <Figure label={:bags_to_lay} text={bags}/>
      <Figure label={:sand_taken} text={sand}/>
      <Figure label={:time_taken} text={time}/>
    } else {
      <Figure label={:bags} text={bags}/>
      <Figure label={:sand_used} text={sand}/>
      <Figure label={:done_after} text={time}/>
    }
  </dl>
}

view Figure(label: Say, text: Str) { <div><dt>{say(label)}</dt><dd>{text}</dd></div> }

pub fn sand_to_use(given: Situation, plan: Plan) -> Text {
  write_tenths(advice.sand_for(given, plan.to_lay.total))
}

pub fn time_to_take(given: Situation, plan: Plan) -> Text {
  say(words.duration(plan.minutes_to_lay(plan.barrier.courses, given.pace())))
}

pub fn headline(rated: Rating) -> Say {
  match rated {
    :safe => :safe
    :thin => :thin
    :too_tall => :too_tall_to_trust
    :flooded => :flooded
    :in_doubt => :in_doubt
  }
}

pub fn against_water(given: Situation, plan: Plan) -> Say {
  above = plan.protection.level - given.water
  if above == 0 { return :level_with_water }
  if above > 0 { :above_water(above, given.water) } else { :below_water(-above, given.water) }
}

pub fn lowest_point(given: Situation, plan: Plan) -> Say {
  match plan.protection.at {
    :crest if plan.barrier.courses == 0 and given.has_record() => :lowest_is_gap
    :crest if plan.barrier.courses == 0 =>
      :lowest_is_ground(survey.letter(given.survey.lowest_peg()))
    :crest => :lowest_is_crest
    :open_end(peg) => :lowest_is_open_end(survey.letter(peg), plan.barrier.crest())
    :wall(peg) => :lowest_is_wall(survey.letter(peg), plan.barrier.crest())
  }
}
