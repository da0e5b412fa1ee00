// The widths in the form "Record progress", as they've been typed. They can be corrected in any
// order, so they're only made into a record when the form is saved.
import ./entry { Quantity }
import ./rules/barrier as barriers { Barrier }
import ./rules/record { Widths }
import ./rules/situation { Situation }

// One stretch's widths, from its first course up. One that's blank is 0.
pub data Row { first_course: Int, typed: List<Text> }

pub type Problem = unreadable | overhang(across: Int, under: Int)

// Every stretch has a field for each of its courses that's up to the aim or already recorded.
pub fn rows_of(given: Situation) -> List<Row> {
  full = given.full_barrier()
  courses = max(full.courses, full.recorded_courses())
  full.stretches.map(stretch => {
    first_course = full.first_course(stretch)
    typed = List.filled_by(
      max(courses - first_course, 0),
      i => stretch.laid.get(i).map(it => "{it}") else "",
    )
    Row { first_course, typed }
  })
}

// It's none if the field can't be read.
pub fn Row.across(self, at: Size) -> Int? {
  if @typed[at].is_blank() { 0 } else { Quantity.across.read(@typed[at]) }
}

// Fills in the plan's widths for its first few courses, wherever they're wider than what's there.
pub fn Row.mark_finished(edit self, planned: Barrier, courses: Int) {
  for course in @first_course..courses {
    at = course - @first_course
    across = planned.bags_across(course)
    if @across(at) is some(known) and known >= across { continue }
    @typed[at] = "{across}"
  }
}

pub fn Row.problem(self, at: Size) -> Problem? {
  across = @across(at) else return :unreadable
  if at == 0 { return none }
  under = try @across(at - 1)
  if across > under { :overhang(across, under) } else { none }
}

pub fn Row.first_problem(self) -> Size? {
  for at in 0..@typed.size {
    if @problem(at) is not none { return at }
  }

  none
}

// It's none while any field has a problem.
pub fn Row.widths(self) -> Widths? {
  var numbers = List<Int>()
  for at in 0..@typed.size { numbers.push(try @across(at)) }
  record.widths_of(numbers)
}
