import browser
import icons { Icon }
import locale
import widgets/dialog
import widgets/menus
import ../examples { Example }
import ../state
import ../words { say }
import ./sharing { Sharing }

pub view Toolbar() {
  <div class="toolbar">
    <menus.Menu class="ghost">
      view label() { <Icon name={icons.map}/>{say(:start_from)} }
      for example in Example.all {
        <menus.MenuItem on.click={start_from(example)}>{say(example.label)}</menus.MenuItem>
      }
    </menus.Menu>
    <Sharing/>
    <button
      class="ghost icon"
      aria-label={say(:undo)}
      disabled={not state.can_undo}
      on.click={state.step_back()}
    >
      <Icon name={icons.undo_2}/>
    </button>
    <button
      class="ghost icon"
      aria-label={say(:redo)}
      disabled={not state.can_redo}
      on.click={state.step_forward()}
    >
      <Icon name={icons.redo_2}/>
    </button>
    <OtherLanguage/>
  </div>
}

// Undo doesn't outlast the page, so it isn't enough to protect what someone has entered.
action start_from(example: Example) {
  skip if running

  is_own = not Example.all.any(other => other.situation() == state.settled)
  if is_own {
    is_agreed = await dialog.confirm(
      say(:replace_own),
      detail: if state.given.has_record() { say(:clears_record) } else { "" },
      accept: say(:replace_them),
      decline: say(:keep_mine),
      is_destructive: true,
    )
    if not is_agreed { return }
  }

  state.replace_with(example.situation())
}

// Each language has a document of its own. A plain host goes by the file, and Stet's by the query.
view OtherLanguage() {
  // Stet asks for a language that was chosen earlier by the query alone.
  task open_chosen_language {
    if Window.address().contains("lang=ur") and locale.language() != "ur" {
      window.location.replace("./index.ur.html?lang=ur")
    }
  }

  if locale.language() == "ur" {
    <a class="button ghost" href="index.html?lang=en" lang="en">"English"</a>
  } else {
    <a class="button ghost" href="index.ur.html?lang=ur" lang="ur">"اردو"</a>
  }
}

// Nobody should take an example's verdict for their own.
pub view ExampleNotice() {
  if examples.is_made_up(state.settled.survey) {
    <p class="example-notice">
      <Icon name={icons.info}/>{say(:is_example)}<a href="#entries">{say(:enter_own)}</a>
    </p>
  }
}
