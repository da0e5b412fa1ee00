// Who is on each job, which job holds the others up, and how to divide the helpers better.
import icons { Icon }
import widgets/toasts
import ../rules/crew as crews { Crew, Headcount, Job, Rates }
import ../sentences
import ../state
import ../words { say }
import ./field { NumberInput }

// A longer row of figures wouldn't fit.
const most_figures = 40

pub view CrewPanel() {
  live pace = state.given.pace()

  <section class="panel crew">
    <header>
      <h2>{say(:crew_heading(state.given.crew.size()))}</h2>
      <p class="pace">{say(:pace_is(@pace))}</p>
    </header>
    <div class="jobs">
      for job in Job.all {
        <JobCard job={job} crew={state.given.crew} rates={state.given.rates}/>
      }
    </div>
    <BestDivision crew={state.given.crew} rates={state.given.rates}/>
    <p class="hint">{say(:rates_hint)}</p>
  </section>
}

view JobCard(job: Job, crew: Crew, rates: Rates) {
  name = say(sentences.job_name(job))
  (count, output, pace) = (crew.on(job), crew.output(job, rates), crew.pace(rates))
  fastest = max(Job.all.map(it => crew.output(it, rates)).max() else 0, 1)

  <div class="job" class.slowest={output == pace}>
    <h3>
      {name} if output == pace { <span class="badge warning">{say(:sets_the_pace)}</span> }
    </h3>
    <div class="stepper">
      <button
        class="icon"
        aria-label={say(:one_fewer(name))}
        disabled={count == 0}
        on.click={add_to(job, -1)}
      >
        <Icon name={icons.minus}/>
      </button>
      <div>
        <NumberInput
          name={say(:people_on(name))}
          unit=""
          quantity={:people}
          number={count}
          on.enter={set_count(job, value)}
        />
      </div>
      <button class="icon" aria-label={say(:one_more(name))} on.click={add_to(job, 1)}>
        <Icon name={icons.plus}/>
      </button>
    </div>
    <div class="figures" aria-hidden="true">
      for i in 0..min(count, most_figures) {
        // Once a job has enough people to keep up the pace, the rest can only wait.
        <span class.waiting={i * rates.of(job) >= pace}><Icon name={icons.person_standing}/></span>
      }
    </div>
    <label>
      {say(:each_manages)}
      <NumberInput
        name={say(:rate_of(name))}
        unit={say(:bags_an_hour)}
        quantity={:rate}
        number={rates.of(job)}
        on.enter={state.change(it => it.rates.set(job, value))}
      />
    </label>
    <div class="bar" aria-hidden="true">
      <i class="used" style.width="{100 * pace / fastest}%"></i>
      <i class="spare" style.width="{100 * (output - pace) / fastest}%"></i>
    </div>
    <p class="output">{say(:output(output))}</p>
  </div>
}

view BestDivision(crew: Crew, rates: Rates) {
  best = crews.best_division(crew.size(), rates)

  <div class="best">
    if crew.size() < Job.all.size {
      <p>{say(:too_few_helpers)}</p>
    } else if best.pace(rates) == crew.pace(rates) {
      <p>{say(:already_best)}</p>
    } else {
      <p>{say(:best_is(best.filling, best.carrying, best.laying, best.pace(rates)))}</p>
      <button on.click={state.divide_best()}>{say(:use_best)}</button>
    }
  </div>
}

fn add_to(job: Job, people: Int) { set_count(job, max(state.given.crew.on(job) + people, 0)) }

fn set_count(job: Job, people: Int) {
  if Headcount.of(people) is some(count)
      and state.given.crew.with_count(job, count) is some(changed) {
    state.change(it => it.crew = changed)
  } else {
    toasts.show(say(:too_many_helpers(crews.most_helpers)), kind: :warning)
  }
}
