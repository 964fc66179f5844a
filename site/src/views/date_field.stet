import time { Date }

// A year that's being typed goes through 2, 20 and 202. Those stay in the field, and aren't picked.
pub view DateField(label: Str, date: Date, on.pick: Date, ...input) {
  var typed: Date? = date

  task follow_the_plan {
    restart on date

    @typed = date
  }

  <label>
    {label}
    <input
      type="date"
      value={edit @typed}
      on.change={if @typed is some(picked) and picked.year >= 1000 { on.pick(picked) }}
      on.blur={@typed = date}
      ...
    />
  </label>
}
