// The answer, in a headline and four figures.
import icons { Icon }
import ../rules/course { max_applicants, max_days }
import ../rules/logbook { first_unlogged }
import ../rules/outlook { Needs, Outlook }
import ../rules/plan { Plan }
import ../rules/standing { Mistake }
import ../state
import ./log { go_to_entry }
import ./words

pub view Verdict(outlook: Outlook) {
  order = "{words.workers(outlook.plan.workers)} on {words.long_date(outlook.plan.start_date)}"

  <section class="verdict" class.out-of-reach={outlook.answer is :out_of_reach(_)}>
    <div role="status">
      <p class="lead">"To start {order}"</p>
      <h2>{headline(outlook)}</h2>
      if rest_of_today(outlook) is some(sentence) { <p class="lead rest-of-today">{sentence}</p> }
    </div>
    <dl>
      if outlook.answer is :within_reach(needs) {
        <div><dt>"Applicants a day"</dt><dd>{needs.intake.pace.with_commas()}</dd></div>
        <div><dt>"Chance of filling the order"</dt><dd>{words.chance(needs.chance)}</dd></div>
      } else {
        <div><dt>"Confidence you asked for"</dt><dd>"{outlook.plan.confidence}%"</dd></div>
      }
      <div><dt>{best_chance_label(outlook)}</dt><dd>{words.chance(outlook.best_chance)}</dd></div>
      <div>
        <dt>"Last day to apply"</dt>
        <dd>
          if outlook.last_date is some(date) { {words.short_date(date)} } else { "No day can help" }
        </dd>
      </div>
    </dl>
    if first_unlogged(outlook.plan, state.today) is some(date) {
      <p class="unlogged">
        <span>"{words.short_date(date)} isn’t logged."</span>
        <button class="small" on.click={go_to_entry(date)}>"Log that day"</button>
      </p>
    }
    <button class="small jump" on.click={Window.scroll_to("order")}>"Enter your own order"</button>
  </section>
}

// On a phone the fields are far below the answer, so this keeps it in sight while they're changed.
pub view VerdictBar(outlook: Outlook) {
  <button
    class="plain bar"
    class.out-of-reach={outlook.answer is :out_of_reach(_)}
    on.click={Window.scroll_to("answer")}
  >
    {headline(outlook)}<Icon name={icons.arrow_up}/>
  </button>
}

fn headline(outlook: Outlook) -> Text {
  noun = if outlook.logged.is_empty() { "applicant" } else { "more applicant" }
  match outlook.answer {
    :within_reach(Needs { intake, by: some(date), .. }) =>
      "You need {intake.total.with_noun(noun, "{noun}s")} by {words.long_date(date)}"
    :within_reach(_) => "The people you already have are enough"
    :out_of_reach(_) if outlook.holdup is some(holdup) and holdup.asks_for_more_applicants() =>
      "You’d need over {max_applicants.with_noun(noun, "{noun}s")}"
    :out_of_reach(_) => "No number of applicants is enough"
  }
}

// There's nothing to add to the pace until someone has applied today.
fn rest_of_today(outlook: Outlook) -> Text? {
  (logged, left) = (outlook.outset.applied_today, outlook.first_day_applicants)
  if logged == 0 or outlook.answer is not :within_reach(Needs { by: some(_), .. }) { return none }
  count: Text = if left == 0 { "None" } else { left.with_commas() }
  "{count} of them today, with {logged} already logged."
}

fn best_chance_label(outlook: Outlook) -> Text {
  if outlook.best_chance == outlook.ceiling { return "Best chance, at any pace" }
  "Chance with {words.applicants(max_applicants)}"
}

pub view StartTooSoon() {
  <section class="verdict out-of-reach" role="status">
    <h2>"There are no days left to recruit"</h2>
    <p class="lead">"Choose a start date that’s after today, and after recruiting begins."</p>
  </section>
}

pub view StartTooFar() {
  <section class="verdict out-of-reach" role="status">
    <h2>"That start date is too far off"</h2>
    <p class="lead">
      "This plans up to {max_days} days of recruiting. Start sooner, or recruit from a later date."
    </p>
  </section>
}

pub view LogMistake(plan: Plan, mistake: Mistake) {
  <section class="verdict out-of-reach" role="status">
    <h2>"There’s no answer until the log is put right"</h2>
    <p class="lead">
      "On {words.short_date(mistake.date)}, {plan.stage_name(mistake.stage)} saw "
      "{mistake.seen.with_commas()}, but had only {mistake.had.with_commas()}."
    </p>
    <button class="small" on.click={go_to_entry(mistake.date, stage: mistake.stage)}>
      "Go to that entry"
    </button>
  </section>
}
