// What the page may say of a plan. A field that holds refused text leaves an older number in use,
// so the plan may not be for the flood that's coming.
import ./plan { Outcome }

pub type Rating = safe | thin | too_tall | flooded | in_doubt

pub fn Rating.of(outcome: Outcome, has_refusal: Bool) -> Rating {
  // Good news is given just when the plan has earned it, and no number stands refused.
  claim (result == :safe) == (outcome == :safe and not has_refusal)
  claim (result == :thin) == (outcome == :thin and not has_refusal)

  // A refusal never hides bad news.
  claim (result == :too_tall) == (outcome == :too_tall)
  claim (result == :flooded) == (outcome == :flooded)

  match outcome {
    :safe | :thin if has_refusal => :in_doubt
    :safe => :safe
    :thin => :thin
    :too_tall => :too_tall
    :flooded => :flooded
  }
}
