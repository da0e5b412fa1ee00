// Ways to get the plan to people who aren't looking at the page.
import icons { Icon }
import widgets/toasts
import ../message
import ../refusals
import ../state
import ../words { say }

pub view Sharing() {
  <button class="ghost" aria-label={say(:copy_message)} on.click={copy_message()}>
    <Icon name={icons.message_square_text}/><span class="wide-only">{say(:copy_message)}</span>
  </button>
  <button class="ghost wide-only" on.click={Window.print()}>
    <Icon name={icons.printer}/>{say(:print)}
  </button>
}

action copy_message() {
  skip if running

  text = message.write(
    state.given, state.current_plan, state.with_spares, state.current_rating, refusals.standing,
  )
  if await Clipboard.write(text) {
    toasts.show(say(:copied), kind: :success)
  } else {
    toasts.show(say(:not_copied), kind: :error)
  }
}
