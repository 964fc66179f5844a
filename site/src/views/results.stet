// All that's shown about a plan whose dates make sense.
import ../rules/outlook { Outlook }
import ../rules/preview { Preview }
import ./calendar { Calendar }
import ./holdup { HoldupNotice }
import ./verdict { Verdict }

pub view Results(outlook: Outlook) {
  live preview = Preview.of(outlook.plan, outlook.first_date, outlook.suggested)

  <Verdict outlook={outlook}/>
  if outlook.holdup is some(holdup) and outlook.answer is :out_of_reach(_) {
    <HoldupNotice outlook={outlook} holdup={holdup}/>
  }
  <section class="panel">
    <h2>"Day by day"</h2>
    <Calendar outlook={outlook} preview={@preview}/>
  </section>
}
