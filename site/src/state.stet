// What has been entered, which is saved in the browser, and the plan that follows from it.
import storage
import extra/undo
import ./examples
import ./rules/plan { Plan }
import ./rules/situation { Situation }

var history = undo.History<Situation>.new(200)

// While something is being dragged, this is how things would be if it were let go.
var draft: Situation? = none

// `:unsent` is the area that outlasts a browser that's killed, as by a flat battery.
live saved =
  storage.slot("sandbags", examples.hollow(), area: :unsent, on.outside_change: forget_history())

// Earlier versions of the page saved here. It's only read, and only until the first change.
live legacy = storage.slot("sandbags", examples.hollow())
live has_saved = @saved.found is not none or @saved.is_unreadable

pub live settled = if @has_saved { @saved.value } else { @legacy.value }
pub live given = @draft else @settled
pub live current_plan = Plan.of(@given)
pub live is_previewing = @draft is not none
pub live can_undo = @history.can_undo()
pub live can_redo = @history.can_redo()

// Makes a change, saves it, and lets it be undone. A drag that's under way goes on, unless handles
// come or go, since its own may then be gone or stand for another peg.
pub fn change(make_change: fn(edit Situation)) {
  var changed = copy @settled
  make_change(edit changed)
  (before, after) = (@settled.survey, changed.survey)
  if after.pegs.size != before.pegs.size or after.is_ring() != before.is_ring() { drop_preview() }
  save(changed)
  if @is_previewing { preview(make_change) }
}

pub fn begin_preview() { @draft = @given }

pub fn preview(make_change: fn(edit Situation)) {
  var changed = copy @given
  make_change(edit changed)
  @draft = changed
}

pub fn keep_preview() {
  if @draft.take() is some(changed) { save(changed) }
}

pub fn drop_preview() { @draft = none }

pub fn divide_best() { change(it => it = it.with_best_division()) }

pub fn step_back() {
  var situation = copy @settled
  if @history.undo(edit situation) { @saved.set(situation) }
  drop_preview()
}

pub fn step_forward() {
  var situation = copy @settled
  if @history.redo(edit situation) { @saved.set(situation) }
  drop_preview()
}

fn save(changed: Situation) {
  if changed == @settled { return }
  @history.record(@settled)
  @saved.set(changed)
}

// Undoing past another tab's change would erase it.
fn forget_history() {
  @history.clear()
  drop_preview()
}
