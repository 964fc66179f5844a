import browser
import page
import time { Date }
import widgets/toasts

// The browser reports a change at each key, so a date that's being typed goes through others, such
// as Apr 3 on the way to Apr 30. A change that no key made is from its calendar, and counts at
// once.
pub view DateField(label: Str, date: Date, on.pick: Date, ...input) {
  // What the field holds, from a change until it's entered. It's blank if that's no date.
  var draft: Text? = none
  var is_typing = false
  var id = page.uuid()

  fn enter() {
    text = @draft.take() else return

    // A year that's being typed goes through 2, 20 and 202.
    if Date.parse(text) is some(entered) and entered.year >= 1000 { return on.pick(entered) }
    toasts.show(
      "“{label}” wasn’t changed. That date is unfinished, or doesn’t exist.",
      kind: :error,
    )
  }

  <label>
    {label}
    <input
      type="date"
      id="date-{@id}"
      value={@draft else "{date}"}
      on.keydown={
        @is_typing = not may_open_the_calendar(event)
        if event.key == "Enter" { enter() }
      }
      on.keyup={@is_typing = false}
      on.input={@draft = value}
      on.change={if not @is_typing { enter() }}
      on.blur={
        @is_typing = false

        // Someone who goes to another window, as to look up the day, is still in the field.
        if document.active_element?.id != "date-{@id}" { enter() }
      }
      ...
    />
  </label>
}

// The calendar takes the keyboard, so the field never hears that such a key is up.
fn may_open_the_calendar(press: KeyEvent) -> Bool {
  press.key is " " | "Enter" | "F4" or (press.alt and press.key == "ArrowDown")
}
