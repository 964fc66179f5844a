// The fields that describe the order.
import ../state
import ../typing/date_field { DateField }
import ../typing/number_field { NumberField }
import ./words

pub view OrderPanel() {
  <section class="panel" id="order">
    <h2>"The order"</h2>
    <div class="fields">
      <NumberField
        label="Workers promised"
        min="1"
        max="500"
        value={state.plan.workers}
        on.change={state.change(plan => plan.workers = value)}
      />
      <NumberField
        label="Confidence, %"
        min="50"
        max="99"
        value={state.plan.confidence}
        on.change={state.change(plan => plan.confidence = value)}
      />
      <DateField
        label="Recruit from"
        date={state.plan.recruit_from}
        on.pick={state.change(plan => plan.recruit_from = value)}
      />
      <DateField
        label="Start date"
        date={state.plan.start_date}
        on.pick={state.change(plan => plan.start_date = value)}
      />
      <NumberField
        label="First-day no-shows, %"
        min="0"
        max="99"
        value={state.plan.no_show_rate}
        on.change={state.change(plan => plan.no_show_rate = value)}
      />
      <NumberField
        label="Already hired"
        min="0"
        max="999"
        value={state.plan.hired}
        on.change={state.change(plan => plan.hired = value)}
      />
    </div>
    if state.plan.log.first() is some(first) {
      <p class="muted">
        <small>
          "“Already hired” is what you had before the log’s first entry, on {words.short_date(first.date)}."
        </small>
      </p>
    } else if state.plan.recruit_from < state.today {
      <p class="muted">
        <small>
          "Recruiting has begun, so this plans from today. Fill in the Log tab, or keep the numbers who are in line, in groups and already hired up to date."
        </small>
      </p>
    }
  </section>
}
