// Two charts of the odds: the chance at each pace, and how many workers show up.
import ../rules/course { max_applicants }
import ../rules/deck { rehearsals }
import ../rules/outlook { Outlook, PaceChance }
import ../rules/preview { Preview }
import ../rules/spread { Bar }
import ./words

// Each chart's plot is 100 units square, and is stretched to fit. Its labels are HTML, so that they
// keep their shape.
fn share(part: Int, whole: Int) -> F64 { (F64(part) * 100.0 / F64(whole)).round_to(2) }

pub view ChanceChart(outlook: Outlook, tried: PaceChance?) {
  top_pace = max(outlook.top_pace(), tried?.pace else 0)
  points = outlook.curve_through(tried)
  line = points.map(it => "{share(it.pace, top_pace)},{100 - it.chance}").join(" ")
  marked = points.first_where(it => it.pace == (tried?.pace else outlook.suggested.pace))

  <section class="panel">
    <h2>"Would more applicants help?"</h2>
    <p class="muted">
      "The chance of filling the order, if a pace is kept up to the last day."
      if outlook.best_chance < outlook.ceiling {
        " It levels off because this page stops at {words.applicants(max_applicants)}. More would help."
      }
    </p>
    <div
      class="plot chance"
      role="img"
      aria-label="The chance at each pace, which stops at {words.chance(outlook.best_chance)}"
    >
      <svg viewBox="0 0 100 100" preserveAspectRatio="none">
        <polygon points="0,100 {line} 100,100"/>
        <polyline points={line}/>
      </svg>
      for percent in [0, 50, 100] {
        <span class="y-tick" style.bottom="{percent}%">"{percent}%"</span>
      }
      for pace in [0, top_pace / 2, top_pace] {
        <span class="x-tick" style.left="{share(pace, top_pace)}%">{pace.with_commas()}</span>
      }
      <span class="goal" style.bottom="{outlook.plan.confidence}%">
        <b>"Your {outlook.plan.confidence}%"</b>
      </span>
      if outlook.holdup is some(:full(stage, _)) {
        <span class="ceiling" style.bottom="{outlook.ceiling}%">
          "{outlook.plan.stage_name(stage)} stops it at {words.chance(outlook.ceiling)}"
        </span>
      }
      if marked is some(it) {
        <span
          class="marker"
          style.left="{share(it.pace, top_pace)}%"
          style.bottom="{it.chance}%"
        ></span>
      }
    </div>
    <p class="axis">"Applicants a day"</p>
  </section>
}

pub view TurnoutChart(preview: Preview, order: Int) {
  spread = preview.spread
  tallest = spread.bars.map(bar => bar.rehearsals).max() else 1
  order_at = share(spread.bars.count(bar => bar.fewest < order), spread.bars.size)

  <section class="panel">
    <h2>"How many will show up?"</h2>
    <p class="muted turnout-summary">
      "{preview.filled.with_commas()} of {rehearsals.with_commas()} rehearsals filled the order. "
      "Most had {workers_between(spread.low, spread.high)}."
    </p>
    <div
      class="plot turnout"
      role="group"
      aria-label="How many rehearsals had each number of workers"
    >
      for at, bar in spread.bars key at {
        count = "{workers_between(bar.fewest, bar.most)} in {bar.rehearsals.with_noun("rehearsal", "rehearsals")}"
        <div class="column" role="img" tabindex="0" aria-label={count} data-tip={count}>
          <div
            class="bar"
            class.short={bar.fewest < order}
            style.height="{share(bar.rehearsals, tallest) * 0.88}%"
          ></div>
          if has_label(spread.bars, at, order) {
            <span class="x-tick">{bar.fewest.with_commas()}</span>
          }
        </div>
      }
      <span class="order" class.flipped={order_at > 70.0} style.left="{order_at}%">
        <b>"{order} promised"</b>
      </span>
    </div>
    <p class="axis">"Workers on the first day"</p>
  </section>
}

// Every fifth bar is labeled, counting from the order's own.
fn has_label(bars: [Bar], at: Int, order: Int) -> Bool {
  bars.size <= 10 or (at - bars.count(bar => bar.fewest < order)) % 5 == 0
}

fn workers_between(fewest: Int, most: Int) -> Text {
  if fewest == most {
    words.workers(most)
  } else {
    "{fewest.with_commas()} to {words.workers(most)}"
  }
}
