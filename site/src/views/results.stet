// All that's shown about a plan. The log stays where it is while the answer comes and goes.
import ../rules/outlook { PaceChance, Reading }
import ../state
import ./charts { ChanceChart, TurnoutChart }
import ./days { DaysPanel }
import ./holdup { HoldupNotice }
import ./layout
import ./method { Method }
import ./verdict { LogMistake, StartTooFar, StartTooSoon, Verdict }

pub view Results(reading: Reading) {
  match reading {
    :start_too_soon => <StartTooSoon/>
    :start_too_far => <StartTooFar/>
    :mistaken(plan, mistake) => <LogMistake plan={plan} mistake={mistake}/>
    :ready(it) => {
      <Verdict outlook={it}/>
      if not layout.is_log_open { <HoldupNotice outlook={it}/> }
    }
  }
  <DaysPanel outlook={state.outlook} preview={state.preview}/>
  if state.outlook is some(outlook) and state.preview is some(preview) {
    tried = state.tried_pace.map(pace => PaceChance { pace, chance: preview.chance })
    <div class="charts">
      <ChanceChart outlook={outlook} tried={tried}/>
      <TurnoutChart preview={preview} order={outlook.plan.workers}/>
    </div>
    <Method/>
  }
}
