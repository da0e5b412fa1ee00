// Once the verdict has scrolled away, this keeps its gist in sight while the fields are changed.
import ../sentences
import ../state
import ../words { say }

pub view PinnedVerdict() {
  // A screen reader already hears each change from the verdict itself.
  <p class="pinned" data-outcome={state.current_rating.name} aria-hidden="true">
    <b>{say(:in_cm(state.current_plan.protection.level))}</b>
    {say(sentences.headline(state.current_rating))}
  </p>
}
