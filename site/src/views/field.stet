import page
import ../entry { Quantity }
import ../refusals { Refusal }
import ../words { Say, say }

const longest_press = 600ms

// A number is taken when the person presses Enter or leaves the field, so the plan never rests on a
// half-typed one. Text that's refused stays, with a note of the number that's still in use. If
// there's no number yet, the field is empty and asks for one.
pub view NumberInput(name: Str, unit: Str, quantity: Quantity, number: Int?, on.enter: Int) {
  var refused: Text? = none
  var waiting: Text? = none
  live in_use = number.map(it => quantity.write(it))

  task forget_refusal {
    restart on number

    @refused = none
  }

  // A new number can change the height of the advice. If the field is being left by a press on a
  // button, that would move the button from under the pointer, so the number waits for the release.
  task enter_on_release {
    run while @waiting is not none

    await Window.wait_for(["mouseup"])
    if @waiting is some(typed) { enter(typed) }
  }

  // Some presses, such as one that opens a select, are never seen to end.
  task enter_anyway {
    run while @waiting is not none

    await sleep(longest_press)
    if @waiting is some(typed) { enter(typed) }
  }

  fn enter(typed: Text) {
    @waiting = none
    entered = quantity.read(typed)
    is_still_empty = number is none and typed.is_blank()
    @refused = if entered is none and not is_still_empty { typed } else { none }
    if entered is some(valid) { on.enter(valid) }
  }

  <span class="input">
    <input
      dir="ltr"
      style.--characters="{quantity.longest()}"
      inputmode="decimal"
      autocomplete="off"
      aria-label={name}
      aria-description={unit}
      aria-required={number is none}
      aria-invalid={@refused is not none}
      value={@waiting else @refused else @in_use else ""}
      on.change={if page.exists(":active") { @waiting = value } else { enter(value) }}
    />
    if not unit.is_empty() { <span aria-hidden="true">{unit}</span> }
  </span>
  if @refused is not none {
    <small class="refusal" role="alert">{say(refusal(quantity, number))}</small>

    // Spares are the only number that the plan doesn't rest on.
    if quantity != :spares {
      <refusals.Stands refusal={Refusal { field: name, in_use: @in_use }}/>
    }
  } else if number is none {
    <small class="request">{say(:measure_this)}</small>
  }
}

pub view Field(label: Str, unit: Str, quantity: Quantity, number: Int, on.enter: Int) {
  <label>
    {label}
    <NumberInput
      name={label}
      unit={unit}
      quantity={quantity}
      number={number}
      on.enter={on.enter(value)}
    />
  </label>
}

pub fn refusal(quantity: Quantity, in_use: Int?) -> Say {
  (low, high) = (quantity.write(quantity.low), quantity.write(quantity.high))
  number = in_use else {
    return if quantity.has_tenths { :first_tenths(low, high) } else { :first_whole(low, high) }
  }

  kept = quantity.write(number)
  if quantity.has_tenths { :enter_tenths(low, high, kept) } else { :enter_whole(low, high, kept) }
}
