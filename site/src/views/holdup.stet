// Says why more applicants can't help, and offers changes that would work.
import icons { Icon }
import locale
import ../rules/course { max_applicants }
import ../rules/holdup { Holdup }
import ../rules/outlook { Outlook }
import ../rules/plan { Plan }
import ../rules/remedies { Remedy }
import ../state
import ./words

// This is empty unless the order is out of reach.
pub view HoldupNotice() {
  some(:ready(outlook)) = state.reading else return
  :out_of_reach(remedies) = outlook.answer else return
  holdup = outlook.holdup else return

  <section class="panel holdup">
    <h2>
      <Icon name={icons.traffic_cone}/>
      match holdup.name(outlook.plan) {
        some(name) => "{name} is holding things up"
        none => "It’s too late for new applicants"
      }
    </h2>
    <p>{explain(outlook, holdup)}</p>
    if not remedies.is_empty() {
      <div class="remedies">
        <span>"To reach {outlook.plan.confidence}%:"</span>
        for remedy in remedies {
          <button on.click={state.apply(outlook.plan, remedy.plan)}>
            {describe(outlook.plan, remedy)}
          </button>
        }
      </div>
    }
  </section>
}

fn explain(outlook: Outlook, holdup: Holdup) -> Text {
  match holdup {
    :too_slow(at, days) | :too_late(at, days) => "Someone who applies on {words.short_date(outlook.outset.date)} can’t finish by the start date. They’d spend {words.days(days)} at {outlook.plan.stage_name(at)}, which is the longest."
    :full(at, places) => "It can see {people_left(outlook, at, places)} in time for the start date. More applicants would just stand in line, so the chance stops at {words.chance(outlook.ceiling)}."
    :too_strict(at) => "It passes only {outlook.plan.stages[at].pass_rate}%, the fewest of any stage. Enough applicants would fill the order, but this page plans for only {max_applicants.with_commas()}."
    :too_few_show_up => "Only {100 - outlook.plan.no_show_rate}% of hires show up, which loses more than any stage does."
  }
}

// A stage's places leave out those that it has used today.
fn people_left(outlook: Outlook, at: Size, places: Int) -> Text {
  if outlook.outset.stages[at].seen_today == 0 {
    return "only {places.with_noun("person", "people")}"
  }

  if places == 0 {
    "no more people"
  } else {
    "only {places.with_noun("more person", "more people")}"
  }
}

fn describe(plan: Plan, remedy: Remedy) -> Text {
  match remedy.kind {
    :more_capacity => describe_capacities(plan, remedy.plan)
    :later_start => "Start on {words.short_date(remedy.plan.start_date)}"
    :smaller_order => "Promise {words.workers(remedy.plan.workers)}"
  }
}

fn describe_capacities(before: Plan, after: Plan) -> Text {
  var raised = List<Text>(), lifted = List<Text>()
  for at, stage in after.stages {
    if stage.capacity == before.stages[at].capacity { continue }
    match stage.capacity {
      some(capacity) => raised.push("{after.stage_name(at)} to {capacity}")
      none => lifted.push(after.stage_name(at))
    }
  }

  if raised.is_empty() { return "Lift the limit on {locale.list(lifted)}" }
  raise = "Raise {locale.list(raised)} a day"
  if lifted.is_empty() { raise } else { "{raise}, and lift the limit on {locale.list(lifted)}" }
}
