// The bag counts, by stretch for sharing out the bags, and by course for laying them.
import fields
import locale
import extra/data_table { Column, Query }
import ../entry { write_meters }
import ../rules/barrier as barriers { Barrier, Courses }
import ../rules/plan as plans { Plan }
import ../rules/runs { Run }
import ../rules/situation { Situation }
import ../rules/spares
import ../rules/survey { Survey }
import ../rules/tally { Tally }
import ../state
import ../words { Say, say }
import ./prose { Prose }

data StretchRow {
  name: Text,
  length: Text,
  courses: Int,
  base: Text,
  laid: Text,
  bags: Text,
  with_spares: Text,
}

StretchRow is fields.Fields

data CourseRow {
  number: Text,
  place: Text,
  top: Text,
  across: Text,
  add: Text,
  done: Text,
  laid: Text,
  bags: Text,
  with_spares: Text,
}

CourseRow is fields.Fields

const every_row = Query { page_size: barriers.most_courses }

// A table with more folds its rows there.
const most_columns_on_a_phone = 6

// This stands in a cell that has no figure.
const blank = "–"

live has_record = state.given.has_record()
live has_spares = state.given.has_spares()

pub view ByStretch() {
  live columns = [
    column("name", :stretch), figures("length", :stretch_length), figures("courses", :courses),
    figures("base", :widest),
  ] + bag_columns(@has_record, @has_spares)
  live table = data_table.table(
    stretch_rows(state.given, state.current_plan, state.with_spares),
    row => row.name,
    @columns,
    every_row,
  )

  <section
    class="panel by-stretch"
    class.folded={@columns.size > most_columns_on_a_phone}
    class.with-spares={@has_spares}
  >
    <h2>{say(:by_stretch)}</h2>
    <data_table.Table table={@table} label={say(:by_stretch)} cards={false} class="counts">
      view cell(row, field) { <Prose text={@table.cell_text(row, field)}/> }
    </data_table.Table>
    <Totals
      laid={state.current_plan.laid.by_stretch.sum()}
      to_lay={state.current_plan.to_lay.by_stretch.sum()}
    />
    <SparesTotal
      to_lay={state.current_plan.to_lay.by_stretch}
      sacks={state.with_spares.by_stretch}
    />
  </section>
}

pub view ByCourse() {
  live columns = [
    column("number", :course),
    data_table.column("place", say(:course_place), sortable: false, cell_class: "wrap"),
    figures("top", :course_top),
    figures("across", :bags_across),
    data_table.column("add", say(:across_to_add), sortable: false, cell_class: "wrap"),
    figures("done", if @has_record { :done_from_now } else { :done_after }),
  ].filter(it => @has_record or it.field != "add") + bag_columns(@has_record, @has_spares)
  live table = data_table.table(
    course_rows(state.given, state.current_plan, state.with_spares),
    row => row.number,
    @columns,
    every_row,
  )

  <section
    class="panel by-course"
    class.folded={@columns.size > most_columns_on_a_phone}
    class.with-record={@has_record}
    class.with-spares={@has_spares}
  >
    <h2>{say(:by_course)}</h2>
    <data_table.Table
      table={@table}
      label={say(:by_course)}
      empty={say(:no_courses)}
      cards={false}
      class="counts"
    >
      view cell(row, field) { <Prose text={@table.cell_text(row, field)}/> }
    </data_table.Table>
    <Totals
      laid={state.current_plan.laid.by_course.sum()}
      to_lay={state.current_plan.to_lay.by_course.sum()}
    />
    <SparesTotal to_lay={state.current_plan.to_lay.by_course} sacks={state.with_spares.by_course}/>
    <p class="hint">{say(:laying_hint)}</p>
  </section>
}

view Totals(laid: Int, to_lay: Int) {
  if @has_record { <Total label={:bags_laid} bags={laid}/> }
  <Total label={if @has_record { :bags_to_lay } else { :bags_in_all }} bags={to_lay}/>
}

view SparesTotal(to_lay: [Int], sacks: [Int]) {
  if not @has_spares { return }
  <Total label={:bags_with_spares} bags={sacks.sum()}/>

  // Someone who checked that row's sum would otherwise take it for a mistake.
  extra = sacks.sum() - spares.least_total(to_lay, state.given.spares)

  if extra > 0 {
    <p class="hint evened-out"><Prose text={say(:evened_out(extra))}/></p>
  }
}

view Total(label: Say, bags: Int) {
  <p class="total"><span>{say(label)}</span><b>{locale.number(bags)}</b></p>
}

// The rows are in the order of the ground and of the work, so neither table is sorted.
fn column(field: Str, label: Say) -> Column {
  data_table.column(field, say(label), sortable: false)
}

fn figures(field: Str, label: Say) -> Column { Column { ..column(field, label), numeric: true } }

fn bag_columns(with_record: Bool, with_spares: Bool) -> List<Column> {
  var columns: List<Column> = if with_record {
    [figures("laid", :laid), figures("bags", :to_lay)]
  } else {
    [figures("bags", :bags)]
  }

  if with_spares { columns.push(figures("with_spares", :with_spares)) }
  columns
}

fn stretch_rows(given: Situation, plan: Plan, sacks: Tally) -> List<StretchRow> {
  barrier = plan.barrier
  List.filled_by(barrier.stretches.size, i => {
    stretch = barrier.stretches[i]
    StretchRow {
      name: given.survey.stretch_name(i),
      length: say(:in_meters(write_meters(stretch.length))),
      courses: barrier.courses - barrier.bottom_course(stretch.low()),
      base: say(:in_cm(barrier.base_width(stretch.low()))),
      laid: locale.number(plan.laid.by_stretch[i]),
      bags: locale.number(plan.to_lay.by_stretch[i]),
      with_spares: locale.number(sacks.by_stretch[i]),
    }
  })
}

// The planned courses, and then any recorded ones above them.
fn course_rows(given: Situation, plan: Plan, sacks: Tally) -> List<CourseRow> {
  barrier = plan.barrier
  List.filled_by(max(barrier.courses, plan.laid.by_course.size), i => {
    course = Courses(i)
    is_planned = course < barrier.courses
    to_lay = if is_planned { plan.to_lay.by_course[i] } else { 0 }
    places = if is_planned {
      runs.of_course(barrier, course)
    } else {
      runs.on_stretches(barrier, course, stretch => barrier.laid_across(stretch, course) > 0)
    }

    CourseRow {
      number: "{course + 1}",
      top: say(:in_cm(barrier.level_of(course + 1))),
      across: if is_planned { "{barrier.bags_across(course)}" } else { blank },
      place: locale.list(places.map(run => say(place_of(run)))),
      add: if is_planned { additions(given.survey, barrier, course) } else { say(:above_plan) },
      done: if to_lay == 0 {
        blank
      } else {
        say(words.duration(plan.minutes_to_lay(i + 1, given.pace())))
      },
      laid: locale.number(plan.laid.by_course.get(i) else 0),
      bags: locale.number(to_lay),
      with_spares: locale.number(if is_planned { sacks.by_course[i] } else { 0 }),
    }
  })
}

// How many bags across a course lacks, with the stretches that lack the same number together.
fn additions(ground: Survey, barrier: Barrier, course: Courses) -> Text {
  var stretches_by_width = Map<Int, List<Text>>()
  for i, stretch in barrier.stretches {
    if barrier.bags_lacking(stretch, course) > 0 {
      across = barrier.across_to_add(stretch, course)
      stretches_by_width.get_or_insert(across, []).push(ground.stretch_name(i))
    }
  }

  if stretches_by_width.size == 0 { return say(:nothing_to_add) }
  stretches_by_width.map((across, names) => say(:add_on(across, locale.list(names)))).join("; ")
}

// A place isn't rounded, since a shorter one would leave a gap and a longer one would run out of
// bags.
fn place_of(run: Run) -> Say { :from_to(write_meters(run.from), write_meters(run.to)) }
