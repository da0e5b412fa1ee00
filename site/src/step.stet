// One step of Undo: what has been entered, and what the page says of a record that it forgot.
import ./rules/record { Relettering }
import ./rules/situation { Situation }
import ./rules/tally { Tally }

// The part of the record that a change forgot. The stretches have the names that they had then.
pub data Loss {
  number: Int,  // It's one more than that of the loss that it replaces, which may read the same.
  stretches: List<Text>,
  bags: Int,
  is_whole_record: Bool,
  is_relettered: Bool,
  is_latest_change: Bool,
}

pub data Step { situation: Situation, loss: Loss? = none }

// The step that a change leads to. The record is kept wherever it's still true. A loss outlasts
// other changes, so that it isn't missed, until a later loss takes its place.
pub fn Step.changed_to(self, changed: Situation, letters: Relettering) -> Step {
  situation = record.carry_over(@situation, changed, letters)
  if situation == @situation { return self }

  lost = record.forgotten(@situation, changed, letters)
  if lost.is_empty() {
    return Step { situation, loss: @loss.map(loss => Loss { ..loss, is_latest_change: false }) }
  }

  laid = Tally.laid(@situation.barrier(0))
  bags = lost.sum(stretch => laid.by_stretch[stretch])
  loss = Loss {
    number: (@loss?.number else 0) + 1,
    stretches: lost.map(stretch => @situation.survey.stretch_name(stretch)),
    bags,
    is_whole_record: bags == laid.total,
    is_relettered: letters != :unchanged,
    is_latest_change: true,
  }

  Step { situation, loss }
}
