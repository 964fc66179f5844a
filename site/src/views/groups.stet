// The fields for the people who are partway through a stage's wait.
import icons { Icon }
import ../rules/groups { is_too_late }
import ../rules/plan { Group, Stage }
import ../rules/standing { is_untaken }
import ../state
import ../typing/date_field { DateField }
import ../typing/number_field { NumberField }

pub view GroupList(stage: Stage, at: Size, name: Str) {
  <div class="groups" role="group" aria-label="People in the wait after {name}" tabindex="-1">
    for place, group in stage.groups key place {
      <GroupFields
        stage_id={stage.id}
        place={place}
        group={group}
        name="{name}, group {place + 1}"
        is_late={
          is_too_late(state.plan, at, group, state.today)
            and is_untaken(state.plan, at, group, state.today)
        }
      />
    }
  </div>
}

view GroupFields(stage_id: Int, place: Size, group: Group, name: Str, is_late: Bool) {
  <div class="fields">
    <NumberField
      label="People"
      min="1"
      max="999"
      aria-label="{name}: people"
      value={group.people}
      on.change={state.change_stage(stage_id, it => it.groups[place].people = value)}
    />
    <DateField
      label="Wait ends"
      aria-label="{name}: wait ends"
      date={group.wait_ends}
      on.pick={state.change_stage(stage_id, it => it.groups[place].wait_ends = value)}
    />
    <label>
      "Result"
      <select
        aria-label="{name}: result"
        value={if group.has_passed { "passed" } else { "to come" }}
        on.change={state.change_stage(
          stage_id,
          it => it.groups[place].has_passed = value == "passed",
        )}
      >
        <option value="to come">"To come"</option>
        <option value="passed">"Passed"</option>
      </select>
    </label>
    <button
      class="ghost icon small"
      aria-label="Remove {name}"
      on.click={state.change_stage(stage_id, it => _ = it.groups.remove(place))}
    >
      <Icon name={icons.x}/>
    </button>
    <p role="status">
      if is_late {
        <small class="too-late">"Too late to finish by the start date"</small>
      }
    </p>
  </div>
}
