// The funnel across the calendar: a row for each stage, and a column for each day.
import locale
import time { Date }
import ../rules/outlook { Outlook }
import ../rules/plan { Stage }
import ../rules/preview { Preview }
import ../rules/schedule { Schedule, StageDay, StageRow }
import ../state
import ./ribbons { Ribbons }
import ./words

pub view Calendar(outlook: Outlook, preview: Preview) {
  var traced_day: Int? = none
  live traced = if @traced_day is some(day) and (preview.schedule.applied.get(day) else 0) > 0 {
    day
  } else {
    none
  }

  <div class="scroller" role="region" aria-label="The funnel across the calendar" tabindex="0">
    <div
      class="calendar"
      style.--days={preview.dates.size}
      style.--digits={widest_number(preview.schedule)}
    >
      <RowLabels outlook={outlook} preview={preview}/>
      <div class="days">
        <Dates outlook={outlook} dates={preview.dates}/>
        <div class="rows">
          <Ribbons preview={preview} traced_day={@traced}/>
          <Applications outlook={outlook} preview={preview} on.trace={@traced_day = value}/>
          for at, row in preview.schedule.stages key at {
            <StageCells
              name={outlook.plan.stage_name(at)}
              stage={outlook.plan.stages[at]}
              row={row}
              dates={preview.dates}
            />
          }
          <Arrival preview={preview} order={outlook.plan.workers} date={outlook.plan.start_date}/>
        </div>
      </div>
    </div>
  </div>
  <Legend has_groups={outlook.outset.stages.any(stage => not stage.groups.is_empty())}/>
  <p class="caption muted">
    if @traced is some(day) {
      "{words.short_date(preview.dates[day])}: of {words.applicants(preview.schedule.applied[day])}, about {preview.ready_from(day)} will be ready by the start date."
    } else {
      "This is a run with average luck. Point at a day’s applicants to follow them, or click a date to take it off."
      if outlook.is_rest_of_today(preview.dates[0]) {
        " Today’s column has just what’s still to come."
      }
    }
  </p>
}

// How many digits a column has to hold. A line's type is smaller, which makes room for its plus
// sign only if it has one or two digits.
fn widest_number(schedule: Schedule) -> Int {
  lines = schedule.stages.flat_map(row => row.days_in_time().map(day => day.line))
  longest_line = lines.max() else 0
  released = schedule.stages.flat_map(row => row.days.map(day => day.released))
  largest = max(schedule.busiest_day(), released.max() else 0)
  max("{largest}".size, if longest_line < 100 { 0 } else { "+{longest_line}".size })
}

view RowLabels(outlook: Outlook, preview: Preview) {
  <div class="labels">
    <div>
      <b>"Applicants"</b><small>"{preview.schedule.applied.sum().with_commas()} in all"</small>
    </div>
    for at, row in preview.schedule.stages key at {
      <div>
        <b>{outlook.plan.stage_name(at)}</b>
        <small>
          "{row.passed.with_commas()} of {(row.seen + row.released).with_commas()} pass"
        </small>
        if row.released > 0 { <small>"{row.released.with_commas()} seen earlier"</small> }
      </div>
    }
    <div>
      <b>"First day"</b>
      <small>
        "{preview.schedule.workers.with_commas()} of {preview.schedule.ready.with_commas()} show up"
      </small>
    </div>
  </div>
}

view Dates(outlook: Outlook, dates: [Date]) {
  <div class="dates">
    for day, date in dates key day {
      is_start = date == outlook.plan.start_date
      <div class="date" class.last-day={date == outlook.last_date} class.start={is_start}>
        <span class="month">
          if date.day == 1 or (day == 0 and dates[1].day != 1) { {locale.date(date, :short_month)} }
        </span>
        <button
          class="plain"
          aria-label="Take {words.long_date(date)} off"
          aria-pressed={not is_start and outlook.plan.days_off.has(date)}
          disabled={is_start}
          on.click={state.change(plan => plan.toggle_day_off(date))}
        >
          <small>
            {locale.date(date, :short_weekday).first_chars(if dates.size > 24 { 1 } else { 3 })}
          </small>
          "{date.day}"
        </button>
      </div>
    }
  </div>
}

view Applications(outlook: Outlook, preview: Preview, on.trace: Int?) {
  open_days = preview.dates.count(date => outlook.last_date is some(last) and date <= last)

  <div class="cells applications" style.--days-in-time={open_days}>
    for day, count in preview.schedule.applied key day {
      date = preview.dates[day]
      <div class="cell" class.last-day={date == outlook.last_date}>
        if count > 0 {
          <span
            class="count"
            tabindex="0"
            on.pointerenter={on.trace(day)}
            on.pointerleave={on.trace(none)}
            on.focus={on.trace(day)}
            on.blur={on.trace(none)}
          >
            "{count}"
          </span>
        }
        if date == outlook.last_date {
          <span class="flag" class.flipped={(day + 1) * 3 > preview.dates.size}>
            "Last day to apply"
          </span>
        }
      </div>
    }
  </div>
}

view StageCells(name: Str, stage: Stage, row: StageRow, dates: [Date]) {
  <div class="cells stage-row" style.--days-in-time={row.days_in_time().size}>
    for day, it in row.days key day {
      <div class="cell" class.late={it.is_late} class.closed={it.slots == 0 and not it.is_late}>
        if it.seen > 0 or (it.is_full() and not it.is_late) {
          <span
            class="count"
            class.full={it.is_full()}
            data-tip="{name}, {words.short_date(dates[day])}: {describe(it, stage)}"
          >
            "{it.seen}"
          </span>
          if it.line > 0 and not it.is_late { <span class="line">"+{it.line}"</span> }
        } else if it.slots > 0 and not it.is_late {
          <span class="idle"></span>
        }
        if it.released > 0 {
          <span
            class="released"
            class.missed={it.is_release_late}
            data-tip="{name}, {words.short_date(dates[day])}: {describe_release(it)}"
          >
            "{it.released}"
          </span>
        }
      </div>
    }
  </div>
}

fn describe(day: StageDay, stage: Stage) -> Text {
  var text = if day.logged > 0 {
    "{day.logged} logged and {day.seen} more seen"
  } else {
    "{day.seen} seen"
  }

  if stage.capacity is some(capacity) { text.add(" of {capacity} it can take") }
  if day.line > 0 { text.add(", {day.line} left in line") }
  if day.is_late { text.add(", too late to count") }
  text
}

fn describe_release(day: StageDay) -> Text {
  text = "the wait ends for {day.released} seen earlier"
  if day.is_release_late { "{text}, too late to count" } else { text }
}

view Arrival(preview: Preview, order: Int, date: Date) {
  <div class="cells arrival">
    <div class="first-day" class.short={preview.schedule.workers < order}>
      <small class="start-date">{words.long_date(date)}</small>
      <span class="workers">
        "{words.workers(preview.schedule.workers)} for {order.with_noun("place", "places")}"
      </span>
    </div>
  </div>
}

view Legend(has_groups: Bool) {
  <ul class="legend">
    <li><i class="swatch seen"></i>"Seen that day"</li>
    <li><i class="swatch full"></i>"Full, +left in line"</li>
    if has_groups { <li><i class="swatch group"></i>"A group’s wait ends"</li> }
    <li><i class="swatch closed"></i>"Closed"</li>
    <li><i class="swatch late"></i>"Too late to count"</li>
  </ul>
}
