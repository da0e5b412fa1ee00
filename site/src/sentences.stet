// Chooses the words for what both the page and the copied message say.
import ./entry { write_tenths }
import ./refusals { Refusal }
import ./rules/advice { Advice }
import ./rules/crew { Job }
import ./rules/plan as plans { Plan }
import ./rules/protection { Protection }
import ./rules/rating { Rating }
import ./rules/situation { Situation }
import ./rules/survey
import ./rules/tally
import ./words { Say, say }

pub fn headline(rated: Rating) -> Say {
  match rated {
    :safe => :safe
    :thin => :thin
    :too_tall => :too_tall_to_trust
    :flooded => :flooded
    :in_doubt => :in_doubt
  }
}

pub fn about_refusal(refusal: Refusal) -> Say {
  if refusal.in_use is some(number) {
    :refused_using(refusal.field, number)
  } else {
    :refused_empty(refusal.field)
  }
}

pub fn against_water(given: Situation, plan: Plan) -> Say {
  above = plan.protection.level - given.water
  if above == 0 { return :level_with_water }
  if above > 0 { :above_water(above, given.water) } else { :below_water(-above, given.water) }
}

pub fn lowest_point(given: Situation, plan: Plan) -> Say {
  match plan.protection.at {
    :crest if plan.barrier.courses == 0 and given.has_record() => :lowest_is_gap
    :crest if plan.barrier.courses == 0 =>
      :lowest_is_ground(survey.letter(given.survey.lowest_peg()))
    :crest => :lowest_is_crest
    :open_end(peg) => :lowest_is_open_end(survey.letter(peg), plan.barrier.crest())
    :wall(peg) => :lowest_is_wall(survey.letter(peg), plan.barrier.crest())
  }
}

pub fn sand_taken(given: Situation, plan: Plan) -> Text {
  write_tenths(advice.sand_for(given, plan.to_lay.total))
}

pub fn time_taken(given: Situation, plan: Plan) -> Text {
  say(words.duration(plan.minutes_to_lay(plan.barrier.courses, given.pace())))
}

// What the full barrier lacks.
pub fn about_full_barrier(given: Situation) -> Say {
  full = given.full_barrier()
  if full.courses == 0 { return :no_barrier_needed }

  bags = tally.total_lacking(full)
  if bags == 0 { return :full_stands }

  sand = write_tenths(advice.sand_for(given, bags))
  if given.has_record() {
    :full_lacks(full.courses, bags, sand)
  } else {
    :full_barrier(full.courses, bags, sand)
  }
}

pub fn about_advice(item: Advice) -> Say {
  match item {
    :close_end(Protection { level, at: :open_end(peg) }) =>
      :close_open_end(survey.letter(peg), level)
    :close_end(Protection { level, at: :wall(peg) }) => :raise_wall(survey.letter(peg), level)
    :close_end(_) => panic("the crest isn't an end")
    :measure_wall(peg) => :measure_wall(survey.letter(peg))
    :measure_way_back(peg) => :measure_way_back(survey.letter(peg))
    :fill_job(job) => :fill_job(say(job_name(job)))
    :divide_best(level) => :dividing_gives(level)
    :divide_in_time => :dividing_is_enough
    :find_helpers(more) => :find_helpers(more)
    :find_time(minutes) => :find_time(say(words.duration(minutes)))
    :find_sand(more) => :find_sand(write_tenths(more))
    :too_tall(height) => :too_tall(height)
    :laid_too_tall(height) => :laid_too_tall(height)
  }
}

pub fn job_name(job: Job) -> Say {
  match job {
    :filling => :filling
    :carrying => :carrying
    :laying => :laying
  }
}
