// The buttons that record the work so far, and clear that record.
import icons { Icon }
import widgets/dialog
import widgets/toasts
import ../rules/situation { Situation }
import ../state
import ../words { say }
import ./record_form { RecordForm }

pub view RecordButtons() {
  var opened_on: Situation? = none

  // The form's widths are of the ground that it was opened on, so another tab's change ends it.
  task give_up {
    run while @opened_on is some(earlier) and earlier != state.settled

    toasts.show(say(:form_outdated), kind: :warning)
    @opened_on = none
  }

  fn save(recorded: Situation) {
    @opened_on = none
    state.replace_with(recorded)
  }

  <div class="record-buttons">
    <button on.click={@opened_on = state.settled}>
      <Icon name={icons.clipboard_check}/>{say(:record_progress)}
    </button>

    // A drag forgets nothing until it's let go, so this doesn't go by the preview.
    if state.settled.has_record() {
      <button class="ghost" on.click={clear_record()}>{say(:clear_record)}</button>
    }
  </div>
  if @opened_on is some(given) {
    <RecordForm given={given} on.save={save(value)} on.close={@opened_on = none}/>
  }
}

// Undo doesn't outlast the page, so this asks first, as "Start from…" does.
action clear_record() {
  skip if running

  is_agreed = await dialog.confirm(
    say(:ask_to_clear),
    accept: say(:clear_it),
    decline: say(:keep_it),
    is_destructive: true,
  )
  if is_agreed {
    state.replace_with(Situation { ..state.settled, survey: state.settled.survey.with_record([]) })
  }
}
