// The daily numbers, as a calendar or as a table, and the log of the days so far.
import widgets/tabs
import ../rules/outlook { Outlook }
import ../rules/preview { Preview }
import ./calendar { Calendar }
import ./day_table { DayTable }
import ./layout { Layout }
import ./log { LogTab }
import ./pace { PaceControl, PaceResult }
import ./steady

// There's no outlook or preview while there's no answer.
pub view DaysPanel(outlook: Outlook?, preview: Preview?) {
  <section class="panel" style.margin-top="{steady.room_above}px">
    <header>
      <h2 class="sr-only">"Day by day"</h2>
      <tabs.Tabs
        id="days"
        aria-label="Day by day"
        items={Layout.all}
        selected={layout.current}
        on.select={layout.show(value)}
      >
        view label(it) { {it.label} }
      </tabs.Tabs>
      if not layout.is_log_open and outlook is some(ahead) and preview is some(run) {
        <PaceControl outlook={ahead} preview={run}/>
      }
    </header>
    if not layout.is_log_open and outlook is some(ahead) and preview is some(run) {
      <PaceResult outlook={ahead} preview={run}/>
    }
    <tabs.Panel id="days" class="day-by-day">
      match (layout.current, outlook, preview) {
        (:log, _, _) => <LogTab outlook={outlook}/>
        (:calendar, some(ahead), some(run)) => <Calendar outlook={ahead} preview={run}/>
        (:list, some(ahead), some(run)) => <DayTable outlook={ahead} preview={run}/>
        else => <p class="empty">"The days to come are shown once there’s an answer."</p>
      }
    </tabs.Panel>
  </section>
}
