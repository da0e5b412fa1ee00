// What has been entered, which is saved in the browser, and the plan that follows from it.
import storage
import extra/undo
import ./examples
import ./refusals
import ./rules/plan { Plan }
import ./rules/record { Relettering }
import ./rules/situation { Situation }
import ./step as steps { Loss, Step }

var history = undo.History<Step>.new(200)

// This and `saved` hold the current step, and only `go_to` changes them.
pub var loss: Loss? = none

// While something is being dragged, this is how things would be if it were let go.
var draft: Situation? = none

// `:unsent` is the area that outlasts a browser that's killed, as by a flat battery.
live saved =
  storage.slot("sandbags", examples.hollow(), area: :unsent, on.outside_change: forget_history())

// Earlier versions of the page saved here. It's only read, and only until the first change.
live legacy = storage.slot("sandbags", examples.hollow())
live has_saved = @saved.found is not none or @saved.is_unreadable

pub live settled = if @has_saved { @saved.value } else { @legacy.value }
live current_step = Step { situation: @settled, loss: @loss }
pub live given = @draft else @settled
pub live current_plan = Plan.of(@given)
pub live current_rating = refusals.rate(@current_plan.outcome)
pub live with_spares = @current_plan.to_lay.with_spares(@given.spares)
pub live is_previewing = @draft is not none
pub live can_undo = @history.can_undo()
pub live can_redo = @history.can_redo()

// The history keeps only so many steps, so even the latest change may be past undoing.
pub live can_undo_loss = (@loss?.is_latest_change else false) and @can_undo

// Makes a change, saves it, and lets it be undone. A drag that's under way goes on, unless handles
// come or go, since its own may then be gone or stand for another peg.
pub fn change(make_change: fn(edit Situation), letters: Relettering = :unchanged) {
  var changed = copy @settled
  make_change(edit changed)
  (before, after) = (@settled.survey, changed.survey)
  if after.pegs.size != before.pegs.size or after.is_ring() != before.is_ring() { drop_preview() }
  advance_to(@current_step.changed_to(changed, letters))
  if @is_previewing { preview(make_change) }
}

// A change that brings its own record, or none, so an earlier loss is no longer news.
pub fn replace_with(situation: Situation) {
  drop_preview()
  advance_to(Step { situation })
}

pub fn begin_preview() { @draft = @given }

// The record is always the settled one's, so a peg that's dragged away and back forgets nothing.
pub fn preview(make_change: fn(edit Situation)) {
  var changed = copy @given
  make_change(edit changed)
  @draft = record.carry_over(@settled, changed, :unchanged)
}

pub fn keep_preview() {
  if @draft.take() is some(changed) { advance_to(@current_step.changed_to(changed, :unchanged)) }
}

pub fn drop_preview() { @draft = none }

pub fn divide_best() { change(it => it = it.with_best_division()) }

pub fn step_back() {
  var step = copy @current_step
  if @history.undo(edit step) { go_to(step) }
  drop_preview()
}

pub fn step_forward() {
  var step = copy @current_step
  if @history.redo(edit step) { go_to(step) }
  drop_preview()
}

// A number that was still being typed is taken as its field is left, so the press that asks for
// this can itself have made a later change.
pub fn undo_loss() {
  if @can_undo_loss { step_back() }
}

fn advance_to(next: Step) {
  if next.situation != @settled { @history.record(@current_step) }
  go_to(next)
}

fn go_to(step: Step) {
  if step.situation != @settled { @saved.set(step.situation) }
  @loss = step.loss
}

// Undoing past another tab's change would erase it.
fn forget_history() {
  @history.clear()
  go_to(Step { situation: @settled })
  drop_preview()
}
