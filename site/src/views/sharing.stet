// Ways to get the plan to people who aren't looking at the page.
import icons { Icon }
import widgets/toasts
import ../examples
import ../refusals
import ../rules/advice
import ../rules/plan as plans { Plan }
import ../rules/situation { Situation }
import ../rules/tally { Tally }
import ../sentences
import ../state
import ../words { Say, say }

pub view Sharing() {
  <button class="ghost" aria-label={say(:copy_message)} on.click={copy_message()}>
    <Icon name={icons.message_square_text}/><span class="wide-only">{say(:copy_message)}</span>
  </button>
  <button class="ghost wide-only" on.click={Window.print()}>
    <Icon name={icons.printer}/>{say(:print)}
  </button>
}

action copy_message() {
  skip if running

  if await Clipboard.write(message(state.given, state.current_plan, state.with_spares)) {
    toasts.show(say(:copied), kind: :success)
  } else {
    toasts.show(say(:not_copied), kind: :error)
  }
}

// It's plain text, so that it can go by SMS to a phone that has no browser.
fn message(given: Situation, plan: Plan, sacks: Tally) -> Text {
  var lines: List<Say> = [
    :protected_in_time(say(words.duration(given.minutes_left())), plan.protection.level),
    sentences.headline(refusals.rate(plan.outcome)),
  ]

  lines.append(refusals.standing.map(refusal => sentences.about_refusal(refusal)))
  lines.push(sentences.against_water(given, plan))
  lines.push(sentences.lowest_point(given, plan))
  if examples.is_made_up(given.survey) { lines.insert(0, :is_example) }
  if given.has_record() { lines.push(:message_now(plan.now.level)) }

  advised = advice.all(given, plan)
  lines.append(
    advised
      .filter(item => item.is_warning() or item.is_request())
      .map(item => sentences.about_advice(item))
  )

  // The counts below are only the plan's, so they don't tell anyone what to send.
  if plan.stops_short(given) {
    lines.push(sentences.about_full_barrier(given))
    lines.append(
      advised.filter(item => item is :find_sand(_)).map(item => sentences.about_advice(item))
    )
  }

  lines.push(:message_crew(given.crew.filling, given.crew.carrying, given.crew.laying))
  if given.has_record() {
    (sand, time) = (sentences.sand_taken(given, plan), sentences.time_taken(given, plan))
    lines.push(:message_laid(plan.laid.total))
    lines.push(:message_takes(plan.to_lay.total, sand, time))
  } else {
    lines.push(:message_total(plan.to_lay.total))
  }

  has_spares = given.has_spares()
  if has_spares { lines.push(:message_spares(sacks.total)) }

  for i, stretch in plan.barrier.stretches {
    bags = plan.to_lay.by_stretch[i]
    if bags > 0 {
      (name, base) = (given.survey.stretch_name(i), plan.barrier.base_width(stretch.low()))
      lines.push(match (given.has_record(), has_spares) {
        (false, false) => :message_stretch(name, bags, base)
        (false, true) => :message_stretch_spares(name, bags, sacks.by_stretch[i], base)
        (true, false) => :message_to_lay(name, bags, base)
        (true, true) => :message_to_lay_spares(name, bags, sacks.by_stretch[i], base)
      })
    }
  }

  lines.map(line => say(line)).join("\n")
}
