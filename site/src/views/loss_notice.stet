// Says what a change made the record forget, until that's dismissed or undone. It's shown as a
// toast.
import locale
import widgets/toasts
import ../state
import ../step { Loss }
import ../words { Say, say }

pub view LossNotice() {
  task tell {
    restart on state.loss?.number

    // Any press takes the toast away, so it's put back if the press came too late to undo the loss.
    while state.loss is some(loss) {
      text = say(what_was_forgotten(loss))
      if not await toasts.show_with_button(text, say(:undo), kind: :warning, duration: 0s) {
        return
      }

      state.undo_loss()
    }
  }
}

fn what_was_forgotten(loss: Loss) -> Say {
  if loss.is_whole_record and loss.stretches.size > 1 { return :forgot_all(loss.bags) }
  names = locale.list(loss.stretches)
  if loss.is_relettered {
    :forgot_former(names, loss.bags)
  } else {
    :forgot_stretches(names, loss.bags)
  }
}
