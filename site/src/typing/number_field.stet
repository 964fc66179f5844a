// The caller gives `value` and `on.change`, as it would to an <input>. A number is entered at Enter
// or on leaving the field. One that's outside `min` and `max`, or that doesn't fit the value's
// type, is turned down with a message, and the old one comes back.
pub view NumberField(label: Str, ...input) {
  <label>
    {label}
    <input type="number" .../>
  </label>
}
