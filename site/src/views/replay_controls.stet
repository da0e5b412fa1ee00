import icons { Icon }
import ../replay
import ../state
import ../words { say }

pub view ReplayControls() {
  live time = say(words.duration(replay.minute))
  live moment = say(
    if state.given.has_record() {
      :more_after(@time, replay.bags_added)
    } else {
      :bags_after(@time, replay.bags_added)
    }
  )

  <div class="replay">
    <button
      class="small"
      disabled={replay.last_minute == 0}
      on.click={if replay.play.running { replay.pause() } else { replay.play() }}
    >
      if replay.play.running {
        <Icon name={icons.pause}/>{say(:pause)}
      } else {
        <Icon name={icons.play}/>{say(:watch)}
      }
    </button>
    <input
      type="range"
      aria-label={say(:time_worked)}
      aria-valuetext={@moment}
      min="0"
      max={replay.last_minute}
      disabled={replay.last_minute == 0}
      value={replay.minute}
      on.input={replay.go_to(value)}
    />
    <span class="moment">{@moment}</span>
  </div>
}
