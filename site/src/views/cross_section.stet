// A cut across the barrier at one peg, which shows how its base widens.
import ../drawing/section { Section, ground_y, middle_x }
import ../drawing/shapes
import ../rules/survey
import ../state
import ../words { Say, say }
import ./prose { Prose }

pub view CrossSection() {
  var chosen: Size? = none
  live pegs = state.given.survey.pegs
  live peg = if @chosen is some(index) and index < @pegs.size {
    index
  } else {
    state.given.survey.lowest_peg()
  }

  live barrier = state.current_plan.barrier

  // Two stretches meet at a peg, each with its own record. This is the one that leads on, if any
  // does.
  live stretch = Size(min(@peg, @barrier.stretches.size - 1))
  live cut =
    Section.at(@barrier, @barrier.stretches[@stretch], @pegs[@peg].ground, state.given.water)
  live has_laid = @cut.courses().any(course => @cut.laid(course) > 0)

  // The letters shift when a peg comes or goes.
  task forget_choice {
    restart on @pegs.size

    @chosen = none
  }

  <section class="panel cross-section">
    <header>
      <h2>{say(:section_heading)}</h2>
      <select aria-label={say(:section_place)} value={edit @chosen}>
        <option value="">
          {say(:deepest_peg(survey.letter(state.given.survey.lowest_peg())))}
        </option>
        for i in 0..@pegs.size {
          <option value="{i}">{say(:peg_named(survey.letter(i)))}</option>
        }
      </select>
    </header>
    <Picture
      cut={@cut}
      water={state.given.water}
      is_flooded={state.current_plan.outcome == :flooded}
    />
    <p><Prose text={say(size_at(@peg, @cut, state.given.has_record()))}/></p>
    if state.given.has_record() and not @cut.courses().is_empty() {
      name = state.given.survey.stretch_name(@stretch)
      <p class="hint">
        {say(if @has_laid { :laid_here(name) } else { :none_laid_here(name) })}
      </p>
    }
  </section>
}

// Recorded bags may stand higher and wider than the plan, so then it says which it's measuring.
fn size_at(peg: Size, cut: Section, has_record: Bool) -> Say {
  (name, barrier) = (survey.letter(peg), cut.barrier)
  bottom = barrier.bottom_course(cut.ground)
  if bottom == barrier.courses {
    return if has_record { :none_planned_here(name) } else { :no_bags_here(name) }
  }

  (height, across) = (barrier.crest() - cut.ground, barrier.bags_across(bottom))
  if has_record { :planned_size(name, height, across) } else { :section_size(name, height, across) }
}

view Picture(cut: Section, water: Int, is_flooded: Bool) {
  barrier = cut.barrier
  dry_side = middle_x + F64(cut.footprint()) * cut.pixels_per_cm / 2.0
  waterline = min(cut.y(water), ground_y)
  water_width = if is_flooded { section.width } else { middle_x }

  <svg
    viewBox="0 0 {section.width} {section.height}"
    role="img"
    aria-label={say(:section_description)}
  >
    <rect class="sky" width={section.width} height={section.height}/>
    <Clinic x={dry_side + 62.0 * cut.pixels_per_cm} scale={cut.pixels_per_cm}/>
    <Volunteer x={dry_side + 29.0 * cut.pixels_per_cm} scale={cut.pixels_per_cm}/>
    <rect class="water" y={waterline} width={water_width} height={ground_y - waterline}/>
    <line class="waterline" x2={water_width} y1={waterline} y2={waterline}/>
    for course in cut.courses() {
      if cut.laid(course) < cut.across(course) {
        <path
          class="bags"
          style.--depth="{shapes.depth(barrier, course)}%"
          d={cut.bags(course, false)}
        />
      }
      if cut.laid(course) > 0 { <path class="recorded" d={cut.bags(course, true)}/> }
    }
    <rect class="earth" y={ground_y} width={section.width} height={section.height - ground_y}/>
    if cut.half_base() > 0.0 {
      <path
        class="measure"
        d="M{middle_x - cut.half_base()} {ground_y + 7.0}v8m0 -4h{2.0 * cut.half_base()}m0 -4v8"
      />
      <text class="base" x={middle_x} y={ground_y + 30.0}>
        {say(:base_is(barrier.base_width(cut.ground)))}
      </text>
    }
  </svg>
}

// The near corner of the clinic, drawn in centimeters.
view Clinic(x: F64, scale: F64) {
  <g transform="translate({x} {ground_y}) scale({scale})">
    <path class="plaster" d="M0 0v-280h700v280Z"/>
    <path class="brickwork" d="M-15 -278v-22h730v22ZM0 0v-24h700v24Z"/>
    <path class="door" d="M68 0v-145a38 38 0 0 1 76 0v145ZM230 -95v-90h90v90ZM420 -95v-90h90v90Z"/>
    <path class="crescent" d="M44 -157a19 19 0 1 0 0 34a17.2 17.2 0 1 1 0 -34Z"/>
  </g>
}

// The figure is drawn in centimeters, and is `section.person_cm` tall.
view Volunteer(x: F64, scale: F64) {
  <g class="volunteer" transform="translate({x} {ground_y}) scale({scale})">
    <circle cy="-149" r="11"/>
    <path d="M-9 -135h18q9 1 11 11l4 42h-6l-5 -36l4 64h-4l-1 54h-9l-3 -54l-3 54h-9l-1 -54h-4l4 -64l-5 36h-6l4 -42q2 -10 11 -11Z"/>
  </g>
}
