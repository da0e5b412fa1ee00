// Where all of the page's toasts are drawn.
import widgets/toasts

// Only the notice of a loss has a button, and only styles can take that away while its toast stays.
pub view PageToasts(shows_buttons: Bool) {
  <toasts.ToastList class.without-buttons={not shows_buttons}/>
}
