// Everything that the page says, kept in one table so that it can be translated.
import messages

pub table Say                               | text: Literal? {
  title                                     | `Sandbags Before the Water`
  tagline                                   | `How high can you get the barrier in the hours left?`

  // Units.
  cm                                        | `cm`
  m                                         | `m`
  cubic_meters                              | `m³`
  percent                                   | `%`
  hours_unit                                | `hours`
  in_cm(level: Int)                         | `{level} cm`
  in_meters(length: Text)                   | `{length} m`
  in_cubic_meters(sand: Text)               | `{sand} m³`
  in_minutes(minutes: Int)                  | `{minutes} min`
  in_hours(hours: Int)                      | `{hours} h`
  in_hours_and_minutes(hours: Int, minutes: Int) | `{hours} h {minutes} min`

  // Labels that several parts of the page share.
  peg_named(peg: Text)                      | `Peg {peg}`
  bags                                      | `Bags`
  to_lay                                    | `To lay`
  bags_to_lay                               | `Bags to lay`
  bags_laid                                 | `Bags laid`
  bags_laid_are(bags: Int)                  | `Bags laid: {bags, number}`
  done_after                                | `Done after`

  // The verdict.
  protected_to(time: Text)                  | `In {time}, protected to`
  safe                                      | `The water stays out`
  thin                                      | `Above the water, but only just`
  too_tall_to_trust                         | `Above the water, but too tall to trust`
  flooded                                   | `The water gets in`
  in_doubt                                  | `Not sure, since a number is refused`
  above_water(by: Int, water: Int)          | `That is {by} cm above the water, which is expected at {water} cm.`
  below_water(by: Int, water: Int)          | `That is {by} cm below the water, which is expected at {water} cm.`
  level_with_water                          | `That is level with the water, so the first ripple comes over.`
  lowest_is_crest                           | `The lowest point is the top of the barrier.`
  lowest_is_ground(peg: Text)               | `The lowest point is the bare ground at peg {peg}.`
  lowest_is_gap                             | `The first course isn’t finished, so only the lowest ground’s level counts.`
  lowest_is_open_end(peg: Text, crest: Int) | `The lowest point is the open end at peg {peg}, although the bags reach {crest} cm.`
  lowest_is_wall(peg: Text, crest: Int)     | `The lowest point is the wall at peg {peg}, although the bags reach {crest} cm.`
  protected_now                             | `Protected now`
  sand_used                                 | `Sand used`
  sand_taken                                | `Sand this plan takes`
  time_taken                                | `Time this plan takes`

  // The water.
  water_heading                             | `The water`
  water_level                               | `Expected level`
  margin                                    | `Safety margin`
  hours_left                                | `Time left`
  aim_is(level: Int)                        | `The barrier aims for {level} cm, which is the water plus the margin.`

  // A number that's refused, or missing.
  enter_whole(low: Text, high: Text, kept: Text) | `Enter a whole number from {low} to {high}. Still using {kept}.`
  enter_tenths(low: Text, high: Text, kept: Text) | `Enter {low} to {high}, with one decimal at most. Still using {kept}.`
  first_whole(low: Text, high: Text)        | `Enter a whole number from {low} to {high}.`
  first_tenths(low: Text, high: Text)       | `Enter {low} to {high}, with one decimal at most.`
  refused_using(field: Text, kept: Text)    | `The entry in “{field}” is refused, so {kept} is still in use.`
  refused_empty(field: Text)                | `The entry in “{field}” is refused, so the plan does without it.`
  measure_this                              | `Measure this and enter it.`

  // The side view.
  side_heading                              | `The barrier, seen from the clinic`
  side_description                          | `The courses of bags over the ground, with the water level and the lowest point`
  side_hint                                 | `Drag the pegs or the water. Darker courses are wider. Heights are stretched, so one drawn bag may stand for several.`
  key_in_time                               | `Laid in time`
  key_missing                               | `Out of reach`
  key_laid                                  | `Already laid`
  key_begun                                 | `Laid, with more to add`
  aim_label(level: Int)                     | `Aim {level} cm`
  lowest_label(level: Int)                  | `Lowest point {level} cm`
  water_handle                              | `Water`
  water_label(level: Int)                   | `Water {level} cm`

  // The ground.
  ground_heading                            | `The ground`
  ground_hint                               | `Put a peg wherever the slope changes. Measure every height, the water’s too, from one mark, such as the lowest peg.`
  shape                                     | `Shape`
  shape_line                                | `Line`
  shape_ring                                | `Ring`
  ring_hint(last: Text)                     | `The ring closes from peg {last} back to A, so it has no ends.`
  pegs                                      | `Pegs`
  peg                                       | `Peg`
  ground                                    | `Ground`
  to_next                                   | `To the next`
  peg_actions                               | `Add or remove`
  ground_at(peg: Text)                      | `Ground at peg {peg}`
  distance(from: Text, to: Text)            | `Distance from {from} to {to}`
  add_peg                                   | `Add a peg`
  add_peg_after(peg: Text)                  | `Add a peg after {peg}`
  remove_peg(peg: Text)                     | `Remove peg {peg}`
  meets_wall(peg: Text)                     | `End {peg} is sealed against a wall or bank`
  wall_top                                  | `Its top is at`
  wall_top_at(peg: Text)                    | `Top of the wall at {peg}`

  // The bags and the sand.
  bags_heading                              | `The bags and the sand`
  usual_sacks                               | `Usual sacks`
  sandbag                                   | `Sandbag`
  cement_sack                               | `Cement sack`
  grain_sack                                | `Grain sack`
  bag_length                                | `Length`
  bag_width                                 | `Width`
  bag_thickness                             | `Thickness`
  bag_hint(kilograms: Int)                  | `Measure one that’s half filled, laid flat and trodden down. This one weighs about {kilograms} kg.`
  sand                                      | `Sand`
  base_width                                | `Width of the base`
  spread_two                                | `2 × the height`
  spread_three                              | `3 × the height (sturdier)`
  sand_hint(bags: Int)                      | `That sand fills {bags, plural, one {# bag} other {# bags}}. A heap of 100 cubic feet is 2.8 m³.`
  sand_left(laid: Int, left: Int)           | `Count the sand in the laid bags too. With {laid, number} laid, there’s sand left for {left, plural, one {# bag} other {# bags}}.`
  spare_bags                                | `Spare bags`
  spares_hint                               | `Some sacks always tear. Spares are empty sacks, and take no sand or time.`

  // The helpers.
  crew_heading(helpers: Int)                | `{helpers, plural, one {The # helper} other {The # helpers}}`
  pace_is(pace: Int)                        | `Together they lay {pace, plural, one {# bag} other {# bags}} an hour`
  filling                                   | `Filling`
  carrying                                  | `Carrying`
  laying                                    | `Laying`
  sets_the_pace                             | `Sets the pace`
  people_on(job: Text)                      | `{job}: people`
  one_more(job: Text)                       | `{job}: one more`
  one_fewer(job: Text)                      | `{job}: one fewer`
  rate_of(job: Text)                        | `{job}: each manages`
  each_manages                              | `Each manages`
  bags_an_hour                              | `bags an hour`
  output(bags: Int)                         | `Could do {bags, plural, one {# bag} other {# bags}} an hour`
  best_is(filling: Int, carrying: Int, laying: Int, pace: Int) | `The best division is {filling} filling, {carrying} carrying and {laying} laying, for {pace, number} bags an hour.`
  use_best                                  | `Use this division`
  already_best                              | `No other division of these helpers is faster.`
  too_few_helpers                           | `Each helper has one job, so it takes at least three to lay a bag.`
  too_many_helpers(most: Int)               | `The page can plan for {most} helpers at most.`
  rates_hint                                | `Faded figures would be waiting for the slowest job. The rates are guesses, so time your own helpers, rests included. A long carry is much slower.`

  // The tables.
  by_stretch                                | `Bags by stretch`
  by_course                                 | `Bags by course`
  stretch                                   | `Stretch`
  stretch_length                            | `Length`
  courses                                   | `Courses`
  widest                                    | `Widest base`
  course                                    | `Course`
  course_top                                | `Top at`
  bags_across                               | `Bags across`
  course_place                              | `Where, from peg A`
  bags_in_all                               | `Bags in all`
  laid                                      | `Laid`
  with_spares                               | `With spares`
  bags_with_spares                          | `Bags with spares`
  evened_out(bags: Int)                     | `The largest row has {bags, plural, one {# more spare} other {# more spares}}, so that both tables add up to the same number.`
  across_to_add                             | `Across to add`
  add_on(across: Int, stretches: Text)      | `{across} on {stretches}`
  nothing_to_add                            | `None`
  above_plan                                | `None: it’s above the plan`
  done_from_now                             | `Done after, from now`
  no_courses                                | `There are no courses to lay.`
  from_to(from: Text, to: Text)             | `{from}–{to} m`
  laying_hint                               | `Finish each course before the next. Lay the bags lengthwise, over the joints below, and tread them down. Cover the water’s side with plastic sheet.`

  // The advice.
  aim_reached                               | `The aim is within reach`
  to_reach(level: Int)                      | `What it takes to reach {level} cm`
  no_barrier_needed                         | `The ground is high enough all along the line, so it needs no bags.`
  full_barrier(courses: Int, bags: Int, sand: Text) | `The full barrier has {courses, plural, one {# course} other {# courses}}. It takes {bags, plural, one {# bag} other {# bags}} and {sand} m³ of sand.`
  full_lacks(courses: Int, bags: Int, sand: Text) | `The full barrier has {courses, plural, one {# course} other {# courses}}. It still lacks {bags, plural, one {# bag} other {# bags}}, or {sand} m³ of sand.`
  full_stands                               | `The full barrier already stands, and lacks no bags.`
  close_open_end(peg: Text, level: Int)     | `Water above {level} cm comes round the open end at peg {peg}. Carry the line on to higher ground, seal it against a wall, or close it into a ring.`
  raise_wall(peg: Text, level: Int)         | `Water above {level} cm comes over the wall at peg {peg}. Carry the line on to something higher, or close it into a ring.`
  measure_wall(peg: Text)                   | `Measure the top of the wall at peg {peg}, and enter it. Until then, that end counts as open.`
  measure_way_back(last: Text)              | `Measure the distance from peg {last} back to A, and enter it. Until then, the plan is for a line, and not a ring.`
  fill_job(job: Text)                       | `{job}: nobody has this job, so no bags get laid. Put someone on it.`
  dividing_gives(level: Int)                | `The same helpers, better divided, protect to {level} cm.`
  dividing_is_enough                        | `With the best division, every bag could be laid in time.`
  divide_them                               | `Divide them`
  find_helpers(more: Int)                   | `With {more, plural, one {# more helper} other {# more helpers}} and the best division, every bag could be laid in time.`
  find_time(time: Text)                     | `As they’re divided now, the helpers would need {time}.`
  find_sand(more: Text)                     | `Find {more} m³ more sand.`
  too_tall(height: Int)                     | `The full barrier would stand {height} cm tall. One that tall can slide or burst, so get an engineer’s advice, and plan to move out.`
  laid_too_tall(height: Int)                | `The bags that are laid reach {height} cm above the lowest peg. A barrier that tall can slide or burst, so get an engineer’s advice, and plan to move out.`
  caution                                   | `This is an estimate, and sandbags always seep. Move patients and medicines up early, and leave if you’re told to.`
  time_for(bags: Int)                       | `Time for {bags, plural, one {# bag} other {# bags}}`
  sand_for(bags: Int)                       | `Sand for {bags, plural, one {# bag} other {# bags}}`
  sand_left_for(bags: Int)                  | `Sand left for {bags, plural, one {# bag} other {# bags}}`
  bags_short(bags: Int)                     | `{bags, number} short`
  bags_spare(bags: Int)                     | `{bags, number} to spare`

  // The toolbar.
  start_from                                | `Start from…`
  example_hollow                            | `Example: a hollow between two banks`
  example_ring                              | `Example: a ring round the clinic`
  example_open_end                          | `Example: a line with an open end`
  example_blank                             | `Two pegs on flat ground`
  replace_own                               | `Replace all the figures that you’ve entered?`
  clears_record                             | `This also clears the record of the bags that are laid.`
  replace_them                              | `Replace them`
  keep_mine                                 | `Keep mine`
  is_example                                | `This ground is made up.`
  enter_own                                 | `Enter your own`
  undo                                      | `Undo`
  redo                                      | `Redo`

  // The cross-section.
  section_heading                           | `A cut across it`
  section_place                             | `Where to cut`
  section_description                       | `The bags stacked in a pyramid between the water and the clinic, beside a person for scale`
  deepest_peg(peg: Text)                    | `Deepest (peg {peg})`
  base_is(width: Int)                       | `Base {width} cm`
  section_size(peg: Text, height: Int, across: Int) | `At peg {peg} it stands {height} cm tall, on a base {across, plural, one {# bag} other {# bags}} across.`
  no_bags_here(peg: Text)                   | `There are no bags at peg {peg}.`
  planned_size(peg: Text, height: Int, across: Int) | `At peg {peg} the plan is {height} cm tall, and needs a base {across, plural, one {# bag} other {# bags}} across.`
  none_planned_here(peg: Text)              | `The plan needs no bags at peg {peg}.`
  laid_here(stretch: Text)                  | `The dark bags are already laid on {stretch}, and any light ones are to lay.`
  none_laid_here(stretch: Text)             | `None of these are laid yet on {stretch}.`

  // The view from above.
  from_above                                | `From above`
  top_description                           | `The barrier from above, widest where the ground is lowest`

  // Watching the work.
  watch                                     | `Watch it go up`
  pause                                     | `Pause`
  time_worked                               | `Time worked`
  bags_after(time: Text, bags: Int)         | `{bags, plural, one {# bag} other {# bags}} after {time}`
  more_after(time: Text, bags: Int)         | `{bags, number} more after {time}`

  // Passing the plan on.
  copy_message                              | `Copy as a message`
  print                                     | `Print`
  copied                                    | `Copied. Paste it into an SMS or WhatsApp.`
  not_copied                                | `This browser wouldn’t copy it.`
  protected_in_time(time: Text, level: Int) | `In {time}, protected to {level} cm`
  message_crew(filling: Int, carrying: Int, laying: Int) | `Helpers: {filling} filling, {carrying} carrying, {laying} laying`
  message_total(bags: Int)                  | `Bags in all: {bags, number}`
  message_now(level: Int)                   | `Protected now: {level} cm`
  message_takes(bags: Int, sand: Text, time: Text) | `This plan takes: {bags, plural, one {# bag} other {# bags}}, {sand} m³ of sand and {time}`
  message_spares(bags: Int)                 | `Bags with spares: {bags, number}`
  message_stretch(stretch: Text, count: Text, base: Int) | `{stretch}: {count}, base up to {base} cm`
  count_of_bags(bags: Int)                  | `{bags, plural, one {# bag} other {# bags}}`
  count_to_lay(bags: Int)                   | `{bags, number} to lay`
  count_with_spares(count: Text, sacks: Int) | `{count} ({sacks, number} with spares)`

  // Recording progress.
  record_progress                           | `Record progress`
  courses_finished                          | `Courses that are finished`
  choose_courses                            | `Choose…`
  one_course(course: Int)                   | `Course {course}`
  courses_from_to(from: Int, to: Int)       | `Courses {from} to {to}`
  where_finished                            | `Where they’re finished`
  whole_line                                | `The whole line`
  chosen_stretches                          | `Chosen stretches`
  mark_finished                             | `Mark as finished`
  check_widths                              | `If the plan has changed since the bags went down, check the widths that this fills in.`
  mark_first                                | `These aren’t marked yet. Press “Mark as finished”, or choose none.`
  nothing_to_mark                           | `The plan has no courses to mark as finished. Enter the widths below.`
  widths_heading                            | `Bags across that are laid`
  widths_hint                               | `Marking fills in the plan’s widths. Tap a stretch to correct them. Count only rows that are finished along all of the course’s part of that stretch.`
  correct_stretch(stretch: Text)            | `Correct {stretch}`
  width_of(course: Int, stretch: Text)      | `Course {course} on {stretch}`
  widths_are(courses: Text, widths: Text)   | `{courses}: {widths} across`
  nothing_laid                              | `Nothing laid`
  above_the_aim                             | `The ground is high enough`
  needs_correcting                          | `A width is refused`
  overhang(course: Int, stretch: Text, across: Int, lower: Int, under: Int) | `Course {course} on {stretch} can’t be {across} across, since course {lower} is {under} across.`
  about_width(course: Int, stretch: Text, note: Text) | `Course {course} on {stretch}: {note}`
  hours_now                                 | `Time left now`
  hours_required                            | `Enter the time that’s left now, so that no hour counts twice.`
  save                                      | `Save`
  cancel                                    | `Cancel`
  form_outdated                             | `The figures changed while the form was open, so it wasn’t saved. Open it again.`
  clear_record                              | `Clear the record`
  ask_to_clear                              | `Clear the record, and plan from bare ground?`
  clear_it                                  | `Clear it`
  keep_it                                   | `Keep it`

  // A record that's forgotten.
  forgot_stretches(stretches: Text, bags: Int) | `The record of {stretches} is forgotten: {bags, plural, one {# bag} other {# bags}}.`
  forgot_former(stretches: Text, bags: Int) | `The record of what was {stretches} is forgotten: {bags, plural, one {# bag} other {# bags}}.`
  forgot_all(bags: Int)                     | `The whole record is forgotten: {bags, plural, one {# bag} other {# bags}}.`
}

pub Say is translated

pub fn duration(minutes: Int) -> Say {
  if minutes < 60 { return :in_minutes(minutes) }
  if minutes % 60 == 0 {
    :in_hours(minutes / 60)
  } else {
    :in_hours_and_minutes(minutes / 60, minutes % 60)
  }
}
