import ../rules/situation { Hours }
import ../state
import ../words { say }
import ./field { Field }
import ./prose { Prose }

pub view WaterForm() {
  <section class="panel">
    <h2>{say(:water_heading)}</h2>
    <div class="fields">
      <Field
        label={say(:water_level)}
        unit={say(:cm)}
        quantity={:level}
        number={state.given.water}
        on.enter={state.change(it => it.water = value)}
      />
      <Field
        label={say(:margin)}
        unit={say(:cm)}
        quantity={:margin}
        number={state.given.margin}
        on.enter={state.change(it => it.margin = value)}
      />
      <Field
        label={say(:hours_left)}
        unit={say(:hours_unit)}
        quantity={:hours}
        number={state.given.hours.units}
        on.enter={state.change(it => it.hours = Hours.units(value))}
      />
    </div>
    <p class="hint"><Prose text={say(:aim_is(state.given.aim()))}/></p>
  </section>
}
