// The fields that describe each hiring stage.
import icons { Icon }
import extra/sortable { Sortable }
import ../rules/logbook { Share }
import ../rules/plan { Stage, Weekday, max_groups, max_stages }
import ../state
import ../typing/number_field { NumberField }
import ./groups { GroupList }
import ./words

pub view StagesPanel() {
  <section class="panel">
    <h2>"The stages"</h2>
    if state.plan.log.first() is some(first) {
      <p class="muted">
        <small>
          "“In line” and groups are what you had before the log’s first entry, on {words.short_date(first.date)}. "
          "Its numbers belong to these stages, so none can be added, removed or reordered until it’s cleared."
        </small>
      </p>
    }
    <SortableStages/>
    // The keyboard needs no way down, since the fields scroll into sight as it reaches them.
    <button
      class="plain more"
      tabindex="-1"
      aria-hidden="true"
      on.click={Window.scroll_into_view("stages-end")}
    >
      "More below: {state.plan.stages.size.with_noun("stage", "stages")} in all"
      <Icon name={icons.arrow_down}/>
    </button>
    <footer id="stages-end">
      <button
        disabled={state.plan.stages.size == max_stages or state.plan.has_fixed_stages()}
        on.click={state.change(plan => plan.add_stage())}
      >
        <Icon name={icons.plus}/>"Add a stage"
      </button>
    </footer>
  </section>
}

// The selector for the handles that Sortable draws below, which typing/clicks.stet leaves alone.
pub const drag_handles = ".stages > li > *"

// Fixed stages only lose their handles, since another list would lose the focus with its fields.
view SortableStages() {
  <Sortable
    class={if state.plan.has_fixed_stages() { "stages fixed" } else { "stages" }}
    items={state.plan.stages}
    id={stage => stage.id}
    name={stage => position_of(stage).map(at => state.plan.stage_name(at)) else stage.name}
    label="Stages"
    by_handle_only
    on.move={state.change(plan => if not plan.has_fixed_stages() {
      var stages = copy plan.stages
      value.apply(edit stages, stage => stage.id)
      plan.stages = stages
    })}
  >
    view row(stage) { <StageFields stage={stage}/> }
  </Sortable>
}

// There's none for a stage that has just been removed.
fn position_of(stage: Stage) -> Size? {
  state.plan.stages.find_where(other => other.id == stage.id)
}

view StageFields(stage: Stage) {
  at = position_of(stage) else return
  name = state.plan.stage_name(at)

  <div class="stage">
    <div class="title">
      <input
        aria-label="Name of stage {at + 1}"
        placeholder="Stage {at + 1}"
        maxlength="40"
        value={stage.name}
        on.change={state.change_stage(stage.id, it => it.name = copy value)}
      />
      <button
        class="ghost small"
        aria-label="Add a group to {name}"
        data-tip={
          if state.plan.log.is_empty() {
            "Add people whom it has already seen, and who are still in its wait"
          } else {
            "Add people who were in its wait before the log’s first entry"
          }
        }
        disabled={stage.groups.size == max_groups}
        on.click={state.change_stage(stage.id, it => it.add_group(state.today))}
      >
        <Icon name={icons.plus}/>"Group"
      </button>
      <button
        class="ghost icon small"
        aria-label="Remove {name}"
        disabled={state.plan.stages.size == 1 or state.plan.has_fixed_stages()}
        on.click={state.change(plan => plan.remove_stage(stage.id))}
      >
        <Icon name={icons.x}/>
      </button>
    </div>
    <Numbers stage={stage} name={name}/>
    <LoggedShare stage={stage} at={at} name={name}/>
    <OpenDays stage={stage} name={name}/>
    <GroupList stage={stage} at={at} name={name}/>
  </div>
}

view Numbers(stage: Stage, name: Str) {
  <div class="fields">
    <NumberField
      label="Pass, %"
      min="1"
      max="100"
      aria-label="{name}: pass, %"
      data-tip="The share of the people it sees who go on, after rejections and dropouts"
      value={stage.pass_rate}
      on.change={state.change_stage(stage.id, it => it.pass_rate = value)}
    />
    <NumberField
      label="Per day"
      min="1"
      max="999"
      placeholder="Any"
      aria-label="{name}: per day"
      data-tip="How many people it can see in a day. Leave it blank for no limit"
      value={stage.capacity}
      on.change={state.change_stage(stage.id, it => it.capacity = value)}
    />
    <NumberField
      label="Wait, days"
      min="0"
      max="60"
      aria-label="{name}: wait, days"
      data-tip="Calendar days from being seen here to being ready for what’s next"
      value={stage.wait}
      on.change={state.change_stage(stage.id, it => it.wait = value)}
    />
    <NumberField
      label="In line"
      min="0"
      max="999"
      aria-label="{name}: in line"
      data-tip={
        if state.plan.log.is_empty() {
          "People who are ready for this stage now"
        } else {
          "People who were ready for this stage before the log’s first entry"
        }
      }
      value={stage.waiting}
      on.change={state.change_stage(stage.id, it => it.waiting = value)}
    />
  </div>
}

view LoggedShare(stage: Stage, at: Size, name: Str) {
  share = Share.of(state.plan, at, state.today) else return

  <p class="share">
    <span>
      "Logged: {share.percent()}% ({share.passed.with_commas()} of {share.results.with_commas()})"
    </span>
    if share.pass_rate() is some(rate) {
      <button
        class="small"
        aria-label="Use {rate}% as the pass rate for {name}"
        on.click={state.change_stage(stage.id, it => it.pass_rate = rate)}
      >
        "Use {rate}%"
      </button>
    }
  </p>
}

view OpenDays(stage: Stage, name: Str) {
  <div class="weekdays" role="group" aria-label="Days that {name} is open">
    for weekday in Weekday.all {
      is_open = stage.weekdays.has(weekday)
      <button
        class="plain"
        aria-label="{name}: {weekday.label}"
        aria-pressed={is_open}
        disabled={is_open and stage.weekdays.size == 1}
        on.click={state.change_stage(stage.id, it => it.toggle_weekday(weekday))}
      >
        {weekday.label.first_bytes(2)}
      </button>
    }
  </div>
}
