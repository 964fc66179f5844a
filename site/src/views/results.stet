// All that's shown about a plan whose dates make sense.
import ../rules/outlook { Outlook }
import ../rules/preview { Preview }
import ./calendar { Calendar }
import ./verdict { Verdict }

pub view Results(outlook: Outlook) {
  live preview = Preview.of(outlook.plan, outlook.first_date, outlook.suggested)

  <Verdict outlook={outlook}/>
  <section class="panel">
    <h2>"Day by day"</h2>
    <Calendar outlook={outlook} preview={@preview}/>
  </section>
}
