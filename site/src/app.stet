import browser
import site
import widgets/dialog
import widgets/shortcuts
import widgets/toasts
import widgets/tooltips
import ./state
import ./typing/clicks
import ./views/order { OrderPanel }
import ./views/results { Results }
import ./views/stages { StagesPanel }
import ./views/toolbar { Toolbar }
import ./views/verdict { VerdictBar }

const config = site.Config { base: "./" }

type Command = undo | redo

const commands: List<shortcuts.Command<Command>> = [
  shortcuts.Command { id: :undo, label: "Undo", keys: "mod+z" },
  shortcuts.Command { id: :redo, label: "Redo", keys: "mod+shift+z" },
]

view Page() {
  var listener = shortcuts.Listener()

  <div
    on.mount={clicks.keep_from_being_lost(element)}
    on.keydown={match @listener.press(event, commands) {
      some(:undo) => state.undo_change()
      some(:redo) => state.redo_change()
      none => {}
    }}
  >
    // typing/steady.stet doesn't scroll the page while the toolbar or the inputs are in use.
    <header class="masthead" data-steady="elsewhere">
      <img src="icon.svg" alt="" width="28" height="28"/>
      <h1>"Applicants Needed by Monday"</h1>
      <Toolbar/>
    </header>
    <main class="workspace">
      <div class="inputs" data-steady="elsewhere">
        if state.reading is some(:ready(outlook)) { <VerdictBar outlook={outlook}/> }
        <OrderPanel/>
        <StagesPanel/>
      </div>
      <div class="results" id="answer" aria-busy={state.is_working}><Answer/></div>
    </main>
    <dialog.ConfirmDialog/>
    <toasts.ToastList/>
    <tooltips.Tooltips/>
  </div>
}

view Answer() {
  match state.reading {
    none => <p class="empty">"Rehearsing the order…"</p>
    some(reading) => <Results reading={reading}/>
  }
}
