// The pegs along the barrier's line, and what happens at its ends.
import fields
import icons { Icon }
import extra/data_table { Query }
import ../rules/survey { End, Meters, Survey }
import ../state
import ../words { say }
import ./field { NumberInput }

data PegRow { peg: Size }
PegRow is fields.Fields

pub view GroundForm() {
  live ground = state.given.survey
  live last = @ground.pegs.size - 1
  live longer = @ground.with_peg_after(@last)

  <section class="panel">
    <header>
      <h2>{say(:ground_heading)}</h2>
      <div class="segmented" role="group" aria-label={say(:shape)}>
        <button
          aria-pressed={not @ground.wants_ring}
          on.click={state.change(it => it.survey.wants_ring = false)}
        >
          {say(:shape_line)}
        </button>
        <button
          aria-pressed={@ground.wants_ring}
          on.click={state.change(it => it.survey.wants_ring = true)}
        >
          {say(:shape_ring)}
        </button>
      </div>
    </header>
    <p class="hint">{say(:ground_hint)}</p>
    <PegTable/>
    <button disabled={@longer is none} on.click={add_peg(@last)}>
      <Icon name={icons.plus}/>{say(:add_peg)}
    </button>
    if @ground.is_ring() {
      <p class="hint">{say(:ring_hint(survey.letter(@last)))}</p>
    } else {
      <EndFields peg="A" end={@ground.start} on.set={state.change(it => it.survey.start = value)}/>
      <EndFields
        peg={survey.letter(@last)}
        end={@ground.finish}
        on.set={state.change(it => it.survey.finish = value)}
      />
    }
  </section>
}

view PegTable() {
  live columns = [
    data_table.column("peg", say(:peg), sortable: false),
    data_table.column("ground", say(:ground), has_data: false),
    data_table.column("to_next", say(:to_next), has_data: false),
    data_table.actions_column(say(:peg_actions), width: 80),
  ]
  live rows = List.filled_by(state.given.survey.pegs.size, peg => PegRow { peg })
  live table = data_table.table(@rows, row => survey.letter(row.peg), @columns, Query {
    page_size: survey.most_pegs,
  })

  <data_table.Table table={@table} label={say(:pegs)} cards={false} class="pegs">
    view cell(row, field) { <PegCell peg={row.peg} field={field}/> }
  </data_table.Table>
}

// The letters shift when a peg comes or goes, so the fields start afresh then. The buttons stay, to
// keep the focus.
view PegCell(peg: Size, field: Str) {
  ground = state.given.survey
  measured = ground.pegs.get(peg) else return
  name = survey.letter(peg)

  match field {
    "peg" => <b class="letter">{name}</b>
    "ground" => <NumberInput
      key={ground.pegs.size}
      name={say(:ground_at(name))}
      unit={say(:cm)}
      quantity={:level}
      number={measured.ground}
      on.enter={state.change(it => it.survey.pegs[peg].ground = value)}
    />
    "to_next" => if ground.leads_on(peg) or ground.wants_ring {
      <NumberInput
        key={ground.pegs.size}
        name={say(:distance(name, survey.letter(ground.peg_after(peg))))}
        unit={say(:m)}
        quantity={:meters}
        number={ground.distance_after(peg)?.units}
        on.enter={state.change(it => it.survey.set_distance_after(peg, Meters.units(value)))}
      />
    }
    else => <span class="peg-buttons">
      <button
        class="ghost icon small"
        aria-label={say(:add_peg_after(name))}
        disabled={ground.with_peg_after(peg) is none}
        on.click={add_peg(peg)}
      >
        <Icon name={icons.plus}/>
      </button>
      <button
        class="ghost icon small"
        aria-label={say(:remove_peg(name))}
        disabled={ground.without_peg(peg) is none}
        on.click={remove_peg(peg)}
      >
        <Icon name={icons.x}/>
      </button>
    </span>
  }
}

fn add_peg(after: Size) {
  if state.settled.survey.with_peg_after(after) is some(more) {
    state.change(it => it.survey = more, letters: :added(after))
  }
}

fn remove_peg(peg: Size) {
  if state.settled.survey.without_peg(peg) is some(fewer) {
    state.change(it => it.survey = fewer, letters: :removed(peg))
  }
}

view EndFields(peg: Str, end: End, on.set: End) {
  <div class="end-fields">
    <label>
      <input
        type="checkbox"
        checked={end.meets_wall}
        on.change={on.set(End { ..end, meets_wall: checked })}
      />
      {say(:meets_wall(peg))}
    </label>
    if end.meets_wall {
      <label class="wall-top">
        {say(:wall_top)}
        <NumberInput
          name={say(:wall_top_at(peg))}
          unit={say(:cm)}
          quantity={:level}
          number={end.wall_top}
          on.enter={on.set(End { ..end, wall_top: value })}
        />
      </label>
    }
  </div>
}
