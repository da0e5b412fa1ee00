// The bag counts, by stretch for sharing out the bags, and by course for laying them.
import fields
import locale
import extra/data_table { Column, Query }
import ../entry { write_meters }
import ../rules/barrier as barriers { Barrier, Courses }
import ../rules/plan as plans { Plan }
import ../rules/runs { Run }
import ../rules/situation { Situation }
import ../state
import ../words { Say, say }
import ./prose { Prose }

data StretchRow { name: Text, length: Text, courses: Int, base: Text, bags: Text }
StretchRow is fields.Fields

data CourseRow { number: Text, place: Text, top: Text, across: Int, done: Text, bags: Text }
CourseRow is fields.Fields

const every_row = Query { page_size: barriers.most_courses }

pub view ByStretch() {
  live columns = [
    column("name", :stretch), figures("length", :stretch_length), figures("courses", :courses),
    figures("base", :widest), figures("bags", :bags),
  ]
  live table = data_table.table(
    stretch_rows(state.given, state.current_plan),
    row => row.name,
    @columns,
    every_row,
  )

  <section class="panel by-stretch">
    <h2>{say(:by_stretch)}</h2>
    <data_table.Table table={@table} label={say(:by_stretch)} cards={false} class="counts">
      view cell(row, field) { <Prose text={@table.cell_text(row, field)}/> }
    </data_table.Table>
    <Total bags={state.current_plan.tally.by_stretch.sum()}/>
  </section>
}

pub view ByCourse() {
  live columns = [
    column("number", :course),
    data_table.column("place", say(:course_place), sortable: false, cell_class: "wrap"),
    figures("top", :course_top),
    figures("across", :bags_across),
    figures("done", :done_after),
    figures("bags", :bags),
  ]
  live table = data_table.table(
    course_rows(state.given, state.current_plan),
    row => row.number,
    @columns,
    every_row,
  )

  <section class="panel by-course">
    <h2>{say(:by_course)}</h2>
    <data_table.Table
      table={@table}
      label={say(:by_course)}
      empty={say(:no_courses)}
      cards={false}
      class="counts"
    >
      view cell(row, field) { <Prose text={@table.cell_text(row, field)}/> }
    </data_table.Table>
    <Total bags={state.current_plan.tally.by_course.sum()}/>
    <p class="hint">{say(:laying_hint)}</p>
  </section>
}

view Total(bags: Int) {
  <p class="total"><span>{say(:bags_in_all)}</span><b>{locale.number(bags)}</b></p>
}

// The rows are in the order of the ground and of the work, so neither table is sorted.
fn column(field: Str, label: Say) -> Column {
  data_table.column(field, say(label), sortable: false)
}

fn figures(field: Str, label: Say) -> Column { Column { ..column(field, label), numeric: true } }

fn stretch_rows(given: Situation, plan: Plan) -> List<StretchRow> {
  barrier = plan.barrier
  List.filled_by(barrier.stretches.size, i => {
    stretch = barrier.stretches[i]
    StretchRow {
      name: given.survey.stretch_name(i),
      length: say(:in_meters(write_meters(stretch.length))),
      courses: barrier.courses - barrier.bottom_course(stretch.low()),
      base: say(:in_cm(barrier.base_width(stretch.low()))),
      bags: locale.number(plan.tally.by_stretch[i]),
    }
  })
}

fn course_rows(given: Situation, plan: Plan) -> List<CourseRow> {
  barrier = plan.barrier
  List.filled_by(barrier.courses, i => {
    course = Courses(i)
    CourseRow {
      number: "{course + 1}",
      top: say(:in_cm(barrier.level_of(course + 1))),
      across: barrier.bags_across(course),
      place: locale.list(runs.of_course(barrier, course).map(run => say(place_of(run)))),
      done: say(words.duration(plan.minutes_to_lay(i + 1, given.pace()))),
      bags: locale.number(plan.tally.by_course[i]),
    }
  })
}

// A place isn't rounded, since a shorter one would leave a gap and a longer one would run out of
// bags.
fn place_of(run: Run) -> Say { :from_to(write_meters(run.from), write_meters(run.to)) }
