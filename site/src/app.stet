import site
import widgets/tooltips
import ./state
import ./views/order { OrderPanel }
import ./views/results { Results }
import ./views/stages { StagesPanel }
import ./views/verdict { StartTooFar, StartTooSoon }

const config = site.Config { base: "./" }

view Page() {
  <div>
    <header class="masthead">
      <img src="icon.svg" alt="" width="28" height="28"/>
      <h1>"Applicants Needed by Monday"</h1>
    </header>
    <main class="workspace">
      <div class="inputs"><OrderPanel/><StagesPanel/></div>
      <div class="results" aria-busy={state.is_working}><Answer/></div>
    </main>
    <tooltips.Tooltips/>
  </div>
}

view Answer() {
  match state.reading {
    none => <p class="empty">"Rehearsing the order…"</p>
    some(:start_too_soon) => <StartTooSoon/>
    some(:start_too_far) => <StartTooFar/>
    some(:ready(outlook)) => <Results outlook={outlook}/>
  }
}
