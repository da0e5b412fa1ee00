// "Record progress": how many bags across are finished, and how much time is left now.
import icons { Icon }
import locale
import notices { Notices }
import widgets/dialog
import ../entry { Quantity }
import ../rules/plan { Plan }
import ../rules/situation { Hours, Situation }
import ../rules/survey { Survey }
import ../sheet { Row }
import ../words { Say, say }
import ./field { refusal }
import ./prose { Prose }

// Nothing changes until it's saved.
pub view RecordForm(given: Situation, on.save: Situation, on.close) {
  var rows = sheet.rows_of(given)
  var open_stretch: Size? = none
  var courses_to_mark: Int? = none
  var hours = ""
  var has_tried = false

  live planned = Plan.of(given).barrier
  live tenths = Quantity.hours.read(@hours)

  // The first field that's refused, by its stretch and its place there.
  live refused: (Size, Size)? = {
    stretch = try @rows.find_where(row => row.first_problem() is not none)
    (stretch, try @rows[stretch].first_problem())
  }

  // It's none while a width is refused.
  live recorded: Survey? = {
    laid = @rows.filter_map(row => row.widths())
    if laid.size == @rows.size { given.survey.with_record(laid) } else { none }
  }

  fn mark(stretches: [Bool]) {
    courses = @courses_to_mark else return
    for i, is_chosen in stretches {
      if is_chosen { @rows[i].mark_finished(@planned, courses) }
    }

    @courses_to_mark = none
    Window.focus("courses-to-mark")
  }

  // Anything that's in the way gets the focus.
  fn save() {
    @has_tried = true
    if @courses_to_mark is not none { return Window.focus("courses-to-mark") }
    if @refused is some((stretch, at)) {
      @open_stretch = stretch
      return Window.focus("width-{at}")
    }

    left = @tenths else return Window.focus("hours-now")
    survey = @recorded else panic("widths that have no problem were refused")
    on.save(Situation { ..given, survey, hours: Hours.units(left) })
  }

  <dialog.AlertDialog class="record-form" aria-label={say(:record_progress)} on.close={on.close()}>
    <div class="scrolling">
      <h2>{say(:record_progress)}</h2>

      // Stet's own notices, such as of a save that failed, would otherwise cover the buttons.
      <Notices class="alert warning"/>
      <Notices status class="alert"/>
      <QuickMark
        ground={given.survey}
        planned_courses={@planned.courses}
        courses={edit @courses_to_mark}
        is_in_the_way={@has_tried}
        on.mark={mark(value)}
      />
      <section>
        <h3>{say(:widths_heading)}</h3>
        <p class="hint">{say(:widths_hint)}</p>
        <ul>
          for i in 0..@rows.size {
            <StretchWidths
              name={given.survey.stretch_name(i)}
              row={edit @rows[i]}
              is_open={@open_stretch == i}
              on.toggle={@open_stretch = if @open_stretch == i { none } else { i }}
            />
          }
        </ul>
      </section>
    </div>
    <footer>
      if @refused is some((stretch, at)) {
        <small class="refusal" role="alert">
          {say(reason(given.survey.stretch_name(stretch), @rows[stretch], at))}
        </small>
      }
      <label class="hours">
        {say(:hours_now)}
        <span class="input">
          <input
            id="hours-now"
            dir="ltr"
            inputmode="decimal"
            autocomplete="off"
            aria-label={say(:hours_now)}
            aria-required={true}
            aria-invalid={@has_tried and @tenths is none}
            value={edit @hours}
            on.keydown.enter.prevent={save()}
          />
          <span aria-hidden="true">{say(:hours_unit)}</span>
        </span>
      </label>
      if @has_tried and @tenths is none {
        <small class="refusal" role="alert">
          {say(if @hours.is_blank() { :hours_required } else { refusal(:hours, none) })}
        </small>
      }
      <p class="laid" role="status">
        if @recorded is some(survey) {
          {say(:bags_laid_are(Situation { ..given, survey }.bags_laid()))}
        }
      </p>
      <button on.click={on.close()}>{say(:cancel)}</button>
      <button class="primary" on.click={save()}>{say(:save)}</button>
    </footer>
  </dialog.AlertDialog>
}

// `on.mark` says of each stretch whether it's chosen.
view QuickMark(
  ground: Survey,
  planned_courses: Int,
  edit courses: Int?,
  is_in_the_way: Bool,
  on.mark: List<Bool>,
) {
  var is_whole_line = true
  var ticked = List.filled(ground.stretches().size, false)
  live chosen = @ticked.map(is_ticked => is_ticked or @is_whole_line)

  // A tick that stayed could have the next courses marked where they weren't laid.
  fn mark() {
    on.mark(@chosen)
    @ticked.fill(false)
  }

  if planned_courses == 0 {
    <p class="hint">{say(:nothing_to_mark)}</p>
    return
  }

  <section>
    <label>
      {say(:courses_finished)}
      <select id="courses-to-mark" aria-label={say(:courses_finished)} value={edit @courses}>
        <option value="">{say(:choose_courses)}</option>
        for count in 1..=planned_courses {
          <option value="{count}">{say(course_range(1, count))}</option>
        }
      </select>
    </label>
    if is_in_the_way and @courses is not none {
      <small class="refusal" role="alert">{say(:mark_first)}</small>
    }
    <div class="segmented" role="group" aria-label={say(:where_finished)}>
      <button aria-pressed={@is_whole_line} on.click={@is_whole_line = true}>
        {say(:whole_line)}
      </button>
      <button aria-pressed={not @is_whole_line} on.click={@is_whole_line = false}>
        {say(:chosen_stretches)}
      </button>
    </div>
    if not @is_whole_line {
      <div class="choices">
        for i in 0..@ticked.size {
          <label><input type="checkbox" checked={edit @ticked[i]}/>{ground.stretch_name(i)}</label>
        }
      </div>
    }
    <button
      aria-describedby="check-widths"
      disabled={@courses is none or not @chosen.has(true)}
      on.click={mark()}
    >
      <Icon name={icons.check}/>{say(:mark_finished)}
    </button>
    <p class="hint" id="check-widths">{say(:check_widths)}</p>
  </section>
}

// Only one stretch's fields are drawn at a time, so a long line stays a short list.
view StretchWidths(name: Str, edit row: Row, is_open: Bool, on.toggle) {
  <li>
    <button
      class="plain stretch"
      class.refusal={@row.first_problem() is not none}
      aria-label={say(:correct_stretch(name))}
      aria-description={say(summary(@row))}
      aria-expanded={is_open}
      disabled={@row.typed.is_empty()}
      on.click={on.toggle()}
    >
      <b>{name}</b>
      <span class="summary"><Prose text={say(summary(@row))}/></span>
      <Icon name={if is_open { icons.chevron_up } else { icons.pencil }}/>
    </button>
    if is_open {
      <div class="widths">
        for at in 0..@row.typed.size {
          course = @row.first_course + at + 1
          <label>
            {say(:one_course(course))}
            <input
              id="width-{at}"
              dir="ltr"
              inputmode="numeric"
              autocomplete="off"
              placeholder="0"
              aria-label={say(:width_of(course, name))}
              aria-invalid={@row.problem(at) is not none}
              value={edit @row.typed[at]}
            />
          </label>
        }
      </div>
    }
  </li>
}

fn course_range(from: Int, to: Int) -> Say {
  if from == to { :one_course(from) } else { :courses_from_to(from, to) }
}

fn summary(row: Row) -> Say {
  if row.typed.is_empty() { return :above_the_aim }
  widths = row.widths() else return :needs_correcting
  if widths.is_empty() { return :nothing_laid }

  courses = course_range(row.first_course + 1, row.first_course + widths.size)
  :widths_are(say(courses), locale.list(widths.map(across => "{across}")))
}

fn reason(stretch: Text, row: Row, at: Size) -> Say {
  course = row.first_course + at + 1
  match row.problem(at) {
    some(:overhang(across, under)) => :overhang(course, stretch, across, course - 1, under)
    else => :about_width(course, stretch, say(refusal(:across, none)))
  }
}
