// What has been entered, which is saved in the browser, and the plan that follows from it.
import storage
import extra/undo
import ./examples
import ./refusals
import ./rules/plan { Plan }
import ./rules/record { Relettering }
import ./rules/situation { Situation }
import ./rules/tally { Tally }

// The part of the record that a change forgot. The stretches have the names that they had then.
// `bags_kept` also tells one loss from the next, where they're otherwise alike.
pub data Loss { stretches: List<Text>, bags: Int, bags_kept: Int, is_relettered: Bool }

data Step { situation: Situation, loss: Loss?, is_loss_latest: Bool }

var history = undo.History<Step>.new(200)

// It outlasts other changes, so that it isn't missed, and goes when its own is undone or a record
// is saved. A later loss takes its place.
pub var loss: Loss? = none
var is_loss_latest = false

// While something is being dragged, this is how things would be if it were let go.
var draft: Situation? = none

// `:unsent` is the area that outlasts a browser that's killed, as by a flat battery.
live saved =
  storage.slot("sandbags", examples.hollow(), area: :unsent, on.outside_change: forget_history())

// Earlier versions of the page saved here. It's only read, and only until the first change.
live legacy = storage.slot("sandbags", examples.hollow())
live has_saved = @saved.found is not none or @saved.is_unreadable

pub live settled = if @has_saved { @saved.value } else { @legacy.value }
pub live given = @draft else @settled
pub live current_plan = Plan.of(@given)
pub live current_rating = refusals.rate(@current_plan.outcome)
pub live with_spares = @current_plan.to_lay.with_spares(@given.spares)
pub live is_previewing = @draft is not none
pub live can_undo = @history.can_undo()
pub live can_redo = @history.can_redo()

// The history keeps only so many steps, so even the latest change may be past undoing.
pub live can_undo_loss = @is_loss_latest and @can_undo

// Makes a change, saves it, and lets it be undone. The record is kept wherever it's still true. A
// drag that's under way goes on, unless handles come or go, since its own may then be gone or stand
// for another peg.
pub fn change(make_change: fn(edit Situation), letters: Relettering = :unchanged) {
  var changed = copy @settled
  make_change(edit changed)
  (before, after) = (@settled.survey, changed.survey)
  if after.pegs.size != before.pegs.size or after.is_ring() != before.is_ring() { drop_preview() }
  save_with_record(changed, letters)
  if @is_previewing { preview(make_change) }
}

// A change that brings its own record, or none.
pub fn replace_with(situation: Situation) {
  drop_preview()
  save(situation)
  @loss = none
}

pub fn begin_preview() { @draft = @given }

// The record is always the settled one's, so a peg that's dragged away and back forgets nothing.
pub fn preview(make_change: fn(edit Situation)) {
  var changed = copy @given
  make_change(edit changed)
  @draft = record.carry_over(@settled, changed, :unchanged)
}

pub fn keep_preview() {
  if @draft.take() is some(changed) { save_with_record(changed, :unchanged) }
}

pub fn drop_preview() { @draft = none }

pub fn divide_best() { change(it => it = it.with_best_division()) }

pub fn step_back() {
  var step = this_step()
  if @history.undo(edit step) { restore(step) }
  drop_preview()
}

pub fn step_forward() {
  var step = this_step()
  if @history.redo(edit step) { restore(step) }
  drop_preview()
}

// A number that was still being typed is taken as its field is left, so the press that asks for
// this can itself have made a later change.
pub fn undo_loss() {
  if @can_undo_loss { step_back() }
}

fn this_step() -> Step {
  Step { situation: @settled, loss: @loss, is_loss_latest: @is_loss_latest }
}

fn restore(step: Step) {
  @saved.set(step.situation)
  @loss = step.loss
  @is_loss_latest = step.is_loss_latest
}

fn save_with_record(changed: Situation, letters: Relettering) {
  before = copy @settled
  save(record.carry_over(before, changed, letters))

  lost = record.forgotten(before, changed, letters)
  if lost.is_empty() { return }

  laid = Tally.laid(before.barrier(0))
  bags = lost.sum(stretch => laid.by_stretch[stretch])
  @loss = Loss {
    stretches: lost.map(stretch => before.survey.stretch_name(stretch)),
    bags,
    bags_kept: laid.total - bags,
    is_relettered: letters != :unchanged,
  }

  @is_loss_latest = true
}

fn save(changed: Situation) {
  if changed == @settled { return }
  @history.record(this_step())
  @saved.set(changed)
  @is_loss_latest = false
}

// Undoing past another tab's change would erase it.
fn forget_history() {
  @history.clear()
  @loss = none
  drop_preview()
}
