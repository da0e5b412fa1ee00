// What has been entered, which is saved in the browser, and the plan that follows from it.
import storage
import ./examples
import ./rules/plan { Plan }
import ./rules/situation { Situation }

live saved = storage.slot("sandbags", examples.hollow())

pub live given = @saved.value
pub live current_plan = Plan.of(@given)

pub fn change(make_change: fn(edit Situation)) {
  var changed = copy @given
  make_change(edit changed)
  @saved.set(changed)
}

pub fn divide_best() { change(it => it = it.with_best_division()) }
