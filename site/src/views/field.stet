import ../entry { Quantity }
import ../words { Say, say }

// A number is taken when the person presses Enter or leaves the field, so the plan never rests on a
// half-typed one. Text that's refused stays, with a note of the number that's still in use.
pub view NumberInput(name: Str, unit: Str, quantity: Quantity, number: Int, on.enter: Int) {
  var refused: Text? = none

  task forget_refusal {
    restart on number

    @refused = none
  }

  fn enter(typed: Str) {
    entered = quantity.read(typed)
    @refused = if entered is none { Text(typed) } else { none }
    if entered is some(valid) { on.enter(valid) }
  }

  <span class="input">
    <input
      dir="ltr"
      inputmode="decimal"
      autocomplete="off"
      aria-label={name}
      aria-description={unit}
      aria-invalid={@refused is not none}
      value={@refused else quantity.write(number)}
      on.change={enter(value)}
    />
    if not unit.is_empty() { <span aria-hidden="true">{unit}</span> }
  </span>
  if @refused is not none {
    <small class="refusal" role="alert">{say(refusal(quantity, number))}</small>
  }
}

pub view Field(label: Str, unit: Str, quantity: Quantity, number: Int, on.enter: Int) {
  <label>
    {label}
    <NumberInput
      name={label}
      unit={unit}
      quantity={quantity}
      number={number}
      on.enter={on.enter(value)}
    />
  </label>
}

fn refusal(quantity: Quantity, in_use: Int) -> Say {
  (low, high, kept) =
    (quantity.write(quantity.low), quantity.write(quantity.high), quantity.write(in_use))
  if quantity.has_tenths { :enter_tenths(low, high, kept) } else { :enter_whole(low, high, kept) }
}
