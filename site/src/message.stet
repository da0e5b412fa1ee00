// The plan as plain text, so that it can go by SMS to a phone that has no browser.
import ./examples
import ./refusals { Refusal }
import ./rules/advice
import ./rules/plan as plans { Plan }
import ./rules/rating { Rating }
import ./rules/situation { Situation }
import ./rules/tally { Tally }
import ./sentences
import ./words { Say, say }

// `sacks` has the plan's bags to lay with their spares.
pub fn write(
  given: Situation,
  plan: Plan,
  sacks: Tally,
  rated: Rating,
  refused: [Refusal],
) -> Text {
  lines = verdict_lines(given, plan, rated, refused)
    + advice_lines(given, plan)
    + total_lines(given, plan, sacks)
    + stretch_lines(given, plan, sacks)

  lines.map(line => say(line)).join("\n")
}

fn verdict_lines(given: Situation, plan: Plan, rated: Rating, refused: [Refusal]) -> List<Say> {
  var lines = List<Say>()
  if examples.is_made_up(given.survey) { lines.push(:is_example) }
  lines.push(:protected_in_time(say(words.duration(given.minutes_left())), plan.protection.level))
  lines.push(sentences.headline(rated))
  for refusal in refused { lines.push(sentences.about_refusal(refusal)) }
  lines.push(sentences.against_water(given, plan))
  lines.push(sentences.lowest_point(given, plan))
  if given.has_record() { lines.push(:message_now(plan.now.level)) }
  lines
}

// Advice on helpers and time stays on the page.
fn advice_lines(given: Situation, plan: Plan) -> List<Say> {
  var cautions = List<Say>(), sand_to_find = List<Say>()
  for item in advice.all(given, plan) {
    if item.is_warning() or item.is_request() {
      cautions.push(sentences.about_advice(item))
    } else if item is :find_sand(_) {
      sand_to_find.push(sentences.about_advice(item))
    }
  }

  // The totals are only the plan's, so if that stops short they don't tell anyone what to send.
  if not plan.stops_short(given) { return cautions }
  cautions + [sentences.about_full_barrier(given)] + sand_to_find
}

fn total_lines(given: Situation, plan: Plan, sacks: Tally) -> List<Say> {
  crew = given.crew
  var lines: List<Say> = [:message_crew(crew.filling, crew.carrying, crew.laying)]
  if given.has_record() {
    (sand, time) = (sentences.sand_taken(given, plan), sentences.time_taken(given, plan))
    lines.push(:bags_laid_are(plan.laid.total))
    lines.push(:message_takes(plan.to_lay.total, sand, time))
  } else {
    lines.push(:message_total(plan.to_lay.total))
  }

  if given.has_spares() { lines.push(:message_spares(sacks.total)) }
  lines
}

fn stretch_lines(given: Situation, plan: Plan, sacks: Tally) -> List<Say> {
  has_record = given.has_record()
  var lines = List<Say>()
  for i, stretch in plan.barrier.stretches {
    bags = plan.to_lay.by_stretch[i]
    if bags == 0 { continue }

    var count = say(if has_record { :count_to_lay(bags) } else { :count_of_bags(bags) })
    if given.has_spares() { count = say(:count_with_spares(count, sacks.by_stretch[i])) }
    base = plan.barrier.base_width(stretch.low())
    lines.push(:message_stretch(given.survey.stretch_name(i), count, base))
  }

  lines
}
