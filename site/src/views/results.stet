// All that's shown about a plan.
import ../rules/outlook { PaceChance, Reading }
import ../state
import ./charts { ChanceChart, TurnoutChart }
import ./days { DaysPanel }
import ./method { Method }
import ./verdict { LogMistake, StartTooFar, StartTooSoon, Verdict }

pub view Results(reading: Reading) {
  match reading {
    :start_too_soon => <StartTooSoon/>
    :start_too_far => <StartTooFar/>
    :mistaken(plan, mistake) => <LogMistake plan={plan} mistake={mistake}/>
    :ready(outlook) => <Verdict outlook={outlook}/>
  }
  <DaysPanel/>
  if state.answer is some((outlook, preview)) {
    tried = state.tried_pace.map(pace => PaceChance { pace, chance: preview.chance })
    <div class="charts">
      <ChanceChart outlook={outlook} tried={tried}/>
      <TurnoutChart preview={preview} order={outlook.plan.workers}/>
    </div>
    <Method/>
  }
}
