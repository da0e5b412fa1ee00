// A level in the side view that can be dragged up and down, or moved with the arrow keys.
import page
import ../drawing/frame as frames { Frame }
import ../rules/survey { Level }
import ../state

data Grip { pointer: Int, start_y: F64, start_level: Level, pixels_per_cm: F64 }

// `on.move` should only preview the new level. The handle keeps or drops that when it's let go.
pub view Handle(frame: Frame, level: Level, label: Str, on.move: Level, children: view(), ...div) {
  var grip: Grip? = none

  // Undo, another tab or a change to the pegs can end the drag before the pointer is lifted.
  task lose_grip {
    run while not state.is_previewing

    @grip = none
  }

  fn take_hold(event: PointerEvent) {
    if event.button != 0 or @grip is not none { return }
    picture = page.rect("#side-view") else return
    pixels_per_cm = frame.pixels_per_cm() * picture.height / frame.height
    @grip = Grip { pointer: event.id, start_y: event.client_y, start_level: level, pixels_per_cm }
    state.begin_preview()
  }

  fn follow(event: PointerEvent) {
    if @grip is some(held) and held.pointer == event.id {
      rise =
        ((held.start_y - event.client_y) / held.pixels_per_cm).round().to_int_clamped(-1000, 1000)
      on.move(frame.within_sight(held.start_level + rise))
    }
  }

  fn let_go() {
    if @grip.take() is not none { state.keep_preview() }
  }

  fn cancel() {
    if @grip.take() is not none { state.drop_preview() }
  }

  fn press(event: KeyEvent) {
    step = if event.shift { 10 } else { 1 }
    match event.key {
      "ArrowUp" => nudge(step)
      "ArrowDown" => nudge(-step)
      "Escape" => cancel()
      else => return
    }

    event.prevent_default()
  }

  fn nudge(by_cm: Int) {
    if @grip is none and Level.of(level + by_cm) is some(moved) {
      on.move(moved)
      state.keep_preview()
    }
  }

  <div
    class="handle"
    class.held={@grip is not none}
    role="slider"
    tabindex="0"
    aria-label={label}
    aria-orientation="vertical"
    aria-valuemin={survey.lowest_level}
    aria-valuemax={survey.highest_level}
    aria-valuenow={level}
    style.top="{frame.percent_down(level)}%"
    on.pointerdown={take_hold(event)}
    on.pointermove={follow(event)}
    on.pointerup={let_go()}
    on.pointercancel={cancel()}
    on.blur={cancel()}
    on.keydown={press(event)}
    ...
  >
    children()
  </div>
}
