// The buttons that act on the whole plan.
import icons { Icon }
import widgets/menus
import ../rules/examples { Example }
import ../sharing
import ../state

pub view Toolbar() {
  <div class="row toolbar">
    <button
      class="ghost icon"
      aria-label="Undo"
      data-tip="Undo"
      disabled={not state.can_undo}
      on.click={state.undo_change()}
    >
      <Icon name={icons.undo_2}/>
    </button>
    <button
      class="ghost icon"
      aria-label="Redo"
      data-tip="Redo"
      disabled={not state.can_redo}
      on.click={state.redo_change()}
    >
      <Icon name={icons.redo_2}/>
    </button>
    <menus.Menu class="ghost">
      view label() { "Examples" <Icon name={icons.chevron_down}/> }
      for example in Example.all {
        <menus.MenuItem on.click={state.open_example(example)}>{example.title}</menus.MenuItem>
      }
    </menus.Menu>
    <button on.click={sharing.copy_link()}><Icon name={icons.link}/>"Copy link"</button>
  </div>
}
