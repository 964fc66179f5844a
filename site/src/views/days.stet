// The daily numbers, as a calendar or as a table, and the log of the days so far.
import widgets/tabs
import ../state
import ../typing/steady
import ./calendar { Calendar }
import ./day_table { DayTable }
import ./holdup { HoldupNotice }
import ./layout { Layout }
import ./log { LogTab }
import ./pace { TriedPace }

// The tabs and the log are drawn with or without an answer, so they keep the focus as it comes and
// goes.
pub view DaysPanel() {
  live to_come = if layout.is_log_open { none } else { state.answer }

  // In the log the notice is under the rows, where it moves neither them nor the headline.
  if not layout.is_log_open { <HoldupNotice/> }
  <steady.Panel>
    <header>
      <h2 class="sr-only">"Day by day"</h2>
      <tabs.Tabs
        id="days"
        aria-label="Day by day"
        items={Layout.all}
        selected={layout.current}
        on.select={layout.show(value)}
      >
        view label(it) { {it.label} }
      </tabs.Tabs>
      if @to_come is some((outlook, preview)) { <TriedPace outlook={outlook} preview={preview}/> }
    </header>
    <tabs.Panel id="days" class="day-by-day">
      match (layout.current, @to_come) {
        (:log, _) => <LogTab><HoldupNotice/></LogTab>
        (:calendar, some((outlook, preview))) => <Calendar outlook={outlook} preview={preview}/>
        (:list, some((outlook, preview))) => <DayTable outlook={outlook} preview={preview}/>
        (_, none) => <p class="empty">"The days to come are shown once there’s an answer."</p>
      }
    </tabs.Panel>
  </steady.Panel>
}
