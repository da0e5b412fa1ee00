import ../rules/bag { Bag }
import ../rules/situation { CubicMeters }
import ../state
import ../words { Say, say }
import ./field { Field }
import ./prose { Prose }

// The sacks that a village is likely to have, each about half full.
table Sack | label: Say   | size: Bag {
  sandbag  | :sandbag     | Bag { length: 35, width: 25, thickness: 10 }
  cement   | :cement_sack | Bag { length: 42, width: 32, thickness: 10 }
  grain    | :grain_sack  | Bag { length: 50, width: 35, thickness: 12 }
}

pub view BagsForm() {
  live size = state.given.bag

  <section class="panel">
    <h2>{say(:bags_heading)}</h2>
    <div class="segmented" role="group" aria-label={say(:usual_sacks)}>
      for sack in Sack.all {
        <button aria-pressed={sack.size == @size} on.click={state.change(it => it.bag = sack.size)}>
          {say(sack.label)}
        </button>
      }
    </div>
    <div class="fields">
      <Field
        label={say(:bag_length)}
        unit={say(:cm)}
        quantity={:bag_side}
        number={@size.length}
        on.enter={state.change(it => it.bag.length = value)}
      />
      <Field
        label={say(:bag_width)}
        unit={say(:cm)}
        quantity={:bag_side}
        number={@size.width}
        on.enter={state.change(it => it.bag.width = value)}
      />
      <Field
        label={say(:bag_thickness)}
        unit={say(:cm)}
        quantity={:bag_thickness}
        number={@size.thickness}
        on.enter={state.change(it => it.bag.thickness = value)}
      />
    </div>
    <p class="hint"><Prose text={say(:bag_hint(@size.kilograms()))}/></p>
    <div class="fields">
      <Field
        label={say(:sand)}
        unit={say(:cubic_meters)}
        quantity={:sand}
        number={state.given.sand.units}
        on.enter={state.change(it => it.sand = CubicMeters.units(value))}
      />
      <label class="two-wide">
        {say(:base_width)}
        <select value={state.given.spread} on.change={state.change(it => it.spread = value)}>
          <option value="2">{say(:spread_two)}</option>
          <option value="3">{say(:spread_three)}</option>
        </select>
      </label>
    </div>
    <p class="hint"><Prose text={say(:sand_hint(state.given.bags_of_all_sand()))}/></p>
    if state.given.has_record() {
      <p class="hint">
        <Prose
          text={say(:sand_left(state.current_plan.laid.total, state.given.bags_of_sand_left()))}
        />
      </p>
    }
    <div class="fields">
      <Field
        label={say(:spare_bags)}
        unit={say(:percent)}
        quantity={:spares}
        number={state.given.spares}
        on.enter={state.change(it => it.spares = value)}
      />
      <p class="hint two-wide">{say(:spares_hint)}</p>
    </div>
  </section>
}
