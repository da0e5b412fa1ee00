// Says what a change made the record forget, until that's dismissed or undone.
import locale
import widgets/toasts
import ../state { Loss }
import ../words { Say, say }

pub view LossNotice() {
  task tell {
    restart on state.loss

    // If other changes came after it, each press undoes one of them, and the notice comes back.
    while state.loss is some(loss) {
      text = say(wording(loss))
      if not await toasts.show_with_button(text, say(:undo), kind: :warning, duration: 0s) {
        return
      }

      state.step_back()
    }
  }
}

fn wording(loss: Loss) -> Say {
  if loss.bags_kept == 0 and loss.stretches.size > 1 { return :forgot_all(loss.bags) }
  names = locale.list(loss.stretches)
  if loss.is_relettered {
    :forgot_former(names, loss.bags)
  } else {
    :forgot_stretches(names, loss.bags)
  }
}
