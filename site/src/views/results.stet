// All that's shown about a plan whose dates make sense.
import ../rules/intake { steady }
import ../rules/outlook { Outlook, PaceChance }
import ../rules/preview { Preview }
import ../state
import ./charts { ChanceChart, TurnoutChart }
import ./days { DaysPanel }
import ./holdup { HoldupNotice }
import ./method { Method }
import ./verdict { Verdict }

pub view Results(outlook: Outlook) {
  live intake = state.tried_pace.map(pace => steady(pace)) else outlook.suggested
  live preview = Preview.of(outlook.plan, outlook.outset, @intake)
  live tried = state.tried_pace.map(pace => PaceChance { pace, chance: @preview.chance })

  <Verdict outlook={outlook}/>
  if outlook.answer is :out_of_reach(_) and outlook.holdup is some(holdup) {
    <HoldupNotice outlook={outlook} holdup={holdup}/>
  }
  <DaysPanel outlook={outlook} preview={@preview}/>
  <div class="charts">
    <ChanceChart outlook={outlook} tried={@tried}/>
    <TurnoutChart preview={@preview} order={outlook.plan.workers}/>
  </div>
  <Method/>
}
