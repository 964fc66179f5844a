// Lets the recruiter try a daily number of their own.
import widgets/toasts
import ../rules/course { max_applicants }
import ../rules/outlook { Outlook }
import ../rules/preview { Preview }
import ../state
import ./words

// The result takes a line of its own, under the tabs and the control.
pub view TriedPace(outlook: Outlook, preview: Preview) {
  <PaceControl outlook={outlook} preview={preview}/>
  <PaceResult outlook={outlook} preview={preview}/>
}

view PaceControl(outlook: Outlook, preview: Preview) {
  pace = preview.intake.pace
  fastest = max_applicants + outlook.outset.applied_today

  <div class="pace">
    <label>
      "Try applicants a day"
      <input
        type="number"
        min="0"
        max={fastest}
        value="{pace}"
        on.change={try_typed_pace(value, fastest)}
      />
    </label>
    <input
      type="range"
      aria-label="Pace"
      min="0"
      max={outlook.top_pace()}
      value={pace}
      on.input={state.try_pace(value)}
    />
    <button class="small" disabled={state.tried_pace is none} on.click={state.try_pace(none)}>
      "Reset"
    </button>
  </div>
}

// The limit depends on today's log, so no type's message could give it.
fn try_typed_pace(text: Str, fastest: Int) {
  if text.to_int() is some(pace) and 0 <= pace <= fastest { return state.try_pace(pace) }
  toasts.show(
    "That pace wasn’t tried. Enter a whole number from 0 to {fastest.with_commas()}.",
    kind: :error,
  )
}

view PaceResult(outlook: Outlook, preview: Preview) {
  total = preview.schedule.applied.sum()

  <p class="pace-result" role="status">
    "With {words.applicants(total)}, the chance is "
    <b>{words.chance(preview.chance)}</b>
    "."
    if preview.chance == outlook.ceiling and outlook.holdup is some(holdup) {
      <strong>
        " More can’t raise it: "
        match holdup.name(outlook.plan) {
          some(name) => "{name} is holding things up."
          none => "it’s too late for new applicants."
        }
      </strong>
    } else if preview.chance < outlook.plan.confidence {
      " That’s short of the {outlook.plan.confidence}% you asked for."
    }
  </p>
}
