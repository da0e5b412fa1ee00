// The bag counts, by stretch for sharing out the bags, and by course for laying them.
import fields
import locale
import extra/data_table { Column, Query }
import ../entry { write_meters }
import ../rules/barrier as barriers { Barrier, Courses }
import ../rules/plan as plans { Plan }
import ../rules/runs { Run }
import ../rules/situation { Situation }
import ../rules/spares
import ../rules/survey { Survey }
import ../rules/tally { Tally }
import ../state
import ../words { Say, say }
import ./prose { Prose }

data StretchRow {
  name: Text,
  length: Text,
  courses: Int,
  base: Text,
  laid: Text,
  bags: Text,
  with_spares: Text,
}

StretchRow is fields.Fields

data CourseRow {
  number: Text,
  place: Text,
  top: Text,
  across: Text,
  add: Text,
  done: Text,
  laid: Text,
  bags: Text,
  with_spares: Text,
}

CourseRow is fields.Fields

const every_row = Query { page_size: barriers.most_courses }

// A table with more is crowded, and folds its rows there.
const most_columns_on_a_phone = 6

// This stands in a cell that has no figure.
const blank = "–"

// How closely a table's cells are set.
type Spacing = roomy | close | tight

// The slots in each line of a folded row. bag_tables.css has their widths.
type Slots = three | four | four_wide_first

live has_record = state.given.has_record()
live has_spares = state.given.has_spares()

pub view ByStretch() {
  live columns = [
    column("name", :stretch), number_column("length", :stretch_length),
    number_column("courses", :courses), number_column("base", :widest),
  ] + bag_columns(@has_record, @has_spares)
  live table = data_table.table(
    stretch_rows(state.given, state.current_plan, state.with_spares),
    row => row.name,
    @columns,
    every_row,
  )

  <CountsPanel
    class="by-stretch"
    title={:by_stretch}
    table={@table}
    slots={:four}
    laid={state.current_plan.laid.by_stretch}
    to_lay={state.current_plan.to_lay.by_stretch}
    sacks={state.with_spares.by_stretch}
  />
}

pub view ByCourse() {
  live columns = [
    column("number", :course),
    column("place", :course_place, cell_class: "wrap place"),
    number_column("top", :course_top),
    number_column("across", :bags_across, cell_class: "across"),
    column("add", :across_to_add, cell_class: "wrap to-add"),
    number_column("done", if @has_record { :done_from_now } else { :done_after }),
  ].filter(it => @has_record or it.field != "add") + bag_columns(@has_record, @has_spares)
  live table = data_table.table(
    course_rows(state.given, state.current_plan, state.with_spares),
    row => row.number,
    @columns,
    every_row,
  )

  <CountsPanel
    class="by-course"
    title={:by_course}
    table={@table}
    slots={course_slots(@has_record, @has_spares)}
    laid={state.current_plan.laid.by_course}
    to_lay={state.current_plan.to_lay.by_course}
    sacks={state.with_spares.by_course}
    empty={say(:no_courses)}
  >
    <p class="hint">{say(:laying_hint)}</p>
  </CountsPanel>
}

// A fourth slot keeps the spares on the same line as the bags that they're for.
table course_slots(with_record: Bool, with_spares: Bool) -> Slots {
  _     | false => :three
  false | true  => :four
  true  | true  => :four_wide_first
}

// A table, with its totals under it.
view CountsPanel<Row: fields.Fields + Owned + Copy>(
  title: Say,
  table: data_table.table<Row>,
  slots: Slots,
  laid: [Int],
  to_lay: [Int],
  sacks: [Int],
  empty: Str = "",
  children: view() = view() {},
  ...section,
) {
  is_crowded = table.visible_columns.size > most_columns_on_a_phone
  spacing: Spacing = if @has_spares { :tight } else if is_crowded { :close } else { :roomy }

  <section class="panel" ...>
    <h2>{say(title)}</h2>
    <data_table.Table
      table={table}
      label={say(title)}
      empty={empty}
      cards={false}
      class="counts {spacing.name} slots-{slots.name}"
      class.crowded={is_crowded}
    >
      // data_table's own header leaves out the column's class.
      view header(_, shown) {
        <th scope="col" class={shown.cell_class} class.numeric={shown.numeric}>
          <span>{shown.label}</span>
        </th>
      }
      view cell(row, field) { <Prose text={table.cell_text(row, field)}/> }
    </data_table.Table>
    if @has_record { <Total label={:bags_laid} bags={laid.sum()}/> }
    <Total label={if @has_record { :bags_to_lay } else { :bags_in_all }} bags={to_lay.sum()}/>
    if @has_spares { <SparesTotal to_lay={to_lay} sacks={sacks}/> }
    children()
  </section>
}

view SparesTotal(to_lay: [Int], sacks: [Int]) {
  <Total label={:bags_with_spares} bags={sacks.sum()}/>

  // Someone who checked that row's sum would otherwise take it for a mistake.
  extra = sacks.sum() - spares.least_total(to_lay, state.given.spares)

  if extra > 0 {
    <p class="hint evened-out"><Prose text={say(:evened_out(extra))}/></p>
  }
}

view Total(label: Say, bags: Int) {
  <p class="total"><span>{say(label)}</span><b>{locale.number(bags)}</b></p>
}

// The rows are in the order of the ground and of the work, so neither table is sorted.
fn column(field: Str, label: Say, cell_class: HtmlName? = none) -> Column {
  data_table.column(field, say(label), sortable: false, cell_class: cell_class)
}

fn number_column(field: Str, label: Say, cell_class: HtmlName? = none) -> Column {
  Column { ..column(field, label, cell_class: cell_class), numeric: true }
}

fn bag_columns(with_record: Bool, with_spares: Bool) -> List<Column> {
  var columns: List<Column> = if with_record {
    [number_column("laid", :laid, cell_class: "laid"), number_column("bags", :to_lay)]
  } else {
    [number_column("bags", :bags)]
  }

  if with_spares { columns.push(number_column("with_spares", :with_spares)) }
  columns
}

fn stretch_rows(given: Situation, plan: Plan, sacks: Tally) -> List<StretchRow> {
  barrier = plan.barrier
  List.filled_by(barrier.stretches.size, i => {
    stretch = barrier.stretches[i]
    StretchRow {
      name: given.survey.stretch_name(i),
      length: say(:in_meters(write_meters(stretch.length))),
      courses: barrier.courses - barrier.bottom_course(stretch.low()),
      base: say(:in_cm(barrier.base_width(stretch.low()))),
      laid: locale.number(plan.laid.by_stretch[i]),
      bags: locale.number(plan.to_lay.by_stretch[i]),
      with_spares: locale.number(sacks.by_stretch[i]),
    }
  })
}

// The planned courses, and then any recorded ones above them.
fn course_rows(given: Situation, plan: Plan, sacks: Tally) -> List<CourseRow> {
  barrier = plan.barrier
  List.filled_by(max(barrier.courses, plan.laid.by_course.size), i => {
    course = Courses(i)
    is_planned = course < barrier.courses
    to_lay = if is_planned { plan.to_lay.by_course[i] } else { 0 }
    places = if is_planned {
      runs.of_course(barrier, course)
    } else {
      runs.on_stretches(barrier, course, stretch => barrier.laid_across(stretch, course) > 0)
    }

    CourseRow {
      number: "{course + 1}",
      top: say(:in_cm(barrier.level_of(course + 1))),
      across: if is_planned { "{barrier.bags_across(course)}" } else { blank },
      place: locale.list(places.map(run => say(place_of(run)))),
      add: if is_planned { additions(given.survey, barrier, course) } else { say(:above_plan) },
      done: if to_lay == 0 {
        blank
      } else {
        say(words.duration(plan.minutes_to_lay(i + 1, given.pace())))
      },
      laid: locale.number(plan.laid.by_course.get(i) else 0),
      bags: locale.number(to_lay),
      with_spares: locale.number(if is_planned { sacks.by_course[i] } else { 0 }),
    }
  })
}

// How many bags across a course lacks, with the stretches that lack the same number together.
fn additions(ground: Survey, barrier: Barrier, course: Courses) -> Text {
  var stretches_by_width = Map<Int, List<Text>>()
  for i, stretch in barrier.stretches {
    if barrier.bags_lacking(stretch, course) > 0 {
      across = barrier.across_to_add(stretch, course)
      stretches_by_width.get_or_insert(across, []).push(ground.stretch_name(i))
    }
  }

  if stretches_by_width.size == 0 { return say(:nothing_to_add) }
  stretches_by_width.map((across, names) => say(:add_on(across, locale.list(names)))).join("; ")
}

// A place isn't rounded, since a shorter one would leave a gap and a longer one would run out of
// bags.
fn place_of(run: Run) -> Say { :from_to(write_meters(run.from), write_meters(run.to)) }
