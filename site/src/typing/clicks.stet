// The browser enters a field's text when the pointer goes down elsewhere. If that adds a line to
// the page, the control moves before the pointer is up, and the click is lost. So a label acts at
// the press, as its field does. A button leaves the focus in the field until the click, and takes
// it just before its own handler runs.
import browser
import ../views/stages { drag_handles }

pub fn keep_from_being_lost(page: HTMLElement) {
  page.on_mousedown(event => press(event))
  page.on_click(event => click(event), capture: true)
}

fn press(event: Event) {
  if control_of(event, "label, input, select") is some(label) and label.matches("label") {
    event.prevent_default()
    label.focus()
  } else if button_away_from_field(event) is not none {
    event.prevent_default()
  }
}

fn click(event: Event) {
  if button_away_from_field(event) is some(button) { button.focus(focus_visible: false) }
}

// A stage's handle is left out, since a drag doesn't end in a click. So is a field that will be
// turned down, which moves nothing, and only says why if it's left before the click.
fn button_away_from_field(event: Event) -> browser.Element? {
  focused = try document.active_element
  if focused.matches("input:valid") {
    control_of(event, "button:not({drag_handles}), summary")
  } else {
    none
  }
}

fn control_of(event: Event, selector: Str) -> browser.Element? {
  (try event.target?.as<browser.Element>()).closest(selector)
}
