// What the recruiter enters. This is all that's saved or shared, and the rest is worked out from
// it.
import json { Json }
import time { Date }
import ./log { Entries }

pub const max_stages = 8
pub const max_capacity = 999
pub const max_waiting = 999
pub const max_groups = 10

pub type Workers = Int where 1 <= it <= 500, "Enter a whole number from 1 to 500."
pub type Confidence = Int where 50 <= it <= 99, "Enter a whole number from 50 to 99."
pub type PassRate = Int where 1 <= it <= 100, "Enter a whole number from 1 to 100."
pub type NoShowRate = Int where 0 <= it <= 99, "Enter a whole number from 0 to 99."
pub type Wait = Int where 0 <= it <= 60, "Enter a whole number from 0 to 60."

pub type Capacity = Int
  where 1 <= it <= max_capacity, "Enter 1 to 999, or leave it blank for no limit."

pub type Waiting = Int where 0 <= it <= max_waiting, "Enter a whole number from 0 to 999."
pub type GroupSize = Int where 1 <= it <= max_waiting, "Enter a whole number from 1 to 999."

pub table Weekday | label: Str {
  monday          | "Monday"
  tuesday         | "Tuesday"
  wednesday       | "Wednesday"
  thursday        | "Thursday"
  friday          | "Friday"
  saturday        | "Saturday"
  sunday          | "Sunday"
}

pub Weekday is Json

pub const workweek: List<Weekday> = [:monday, :tuesday, :wednesday, :thursday, :friday]

pub fn weekday_of(date: Date) -> Weekday { Weekday.all[date.weekday() - 1] }

// People whom a stage has already seen, and who are still in its wait. Until they've passed, their
// result is still to come.
pub data Group { people: GroupSize, wait_ends: Date, has_passed: Bool = false }

pub Group is Json

pub type Groups = List<Group> where it.size <= max_groups

pub data Stage {
  key id: Int,
  name: Text,
  pass_rate: PassRate,
  // The calendar days from being seen here to being ready for whatever is next.
  wait: Wait,
  // How many people can be seen in a day, or none if there's no limit.
  capacity: Capacity? = none,
  weekdays: List<Weekday> = workweek,
  // The people who are already in line here when planning begins, or before the log's first entry
  // if there is one. The same goes for the groups, and for the plan's hires.
  waiting: Waiting = 0,
  groups: Groups = [],
} where not @weekdays.is_empty()

pub Stage is Json

pub data Plan {
  workers: Workers,
  recruit_from: Date,
  start_date: Date,
  confidence: Confidence,
  no_show_rate: NoShowRate,
  stages: List<Stage>,
  // The people who have already passed every stage. They may still not show up.
  hired: Waiting = 0,
  // No stage runs on these dates.
  days_off: List<Date> = [],
  log: Entries = [],
}
  where 1 <= @stages.size <= max_stages
    and have_distinct_ids(@stages)
    and @log.all(entry => entry.stages.size == @stages.size)

pub Plan is Json

fn have_distinct_ids(stages: [Stage]) -> Bool {
  stages.all(stage => stages.count(other => other.id == stage.id) == 1)
}

// The first day of planning. Days of recruiting that have gone by aren't planned for.
pub fn Plan.planning_begins(self, today: Date) -> Date { max(@recruit_from, today) }

pub fn Plan.is_open(self, stage: Stage, date: Date) -> Bool {
  stage.weekdays.has(weekday_of(date)) and not @days_off.has(date)
}

pub fn Plan.positions(self) -> List<Size> { List.filled_by(@stages.size, at => at) }

pub fn Plan.with_capacity(self, at: Size, capacity: Capacity?) -> Plan {
  var changed = copy self
  changed.stages[at].capacity = capacity
  changed
}

pub fn Plan.without_limits(self) -> Plan {
  Plan { ..self, stages: @stages.map(stage => Stage { ..stage, capacity: none }) }
}

pub fn Plan.with_only_limit(self, at: Size) -> Plan {
  @without_limits().with_capacity(at, @stages[at].capacity)
}

// A stage whose name was left blank goes by its position.
pub fn Plan.stage_name(self, at: Size) -> Text {
  name = @stages[at].name.trim()
  if name.is_empty() { "Stage {at + 1}" } else { name }
}

// The log knows a stage by its position, so none can be added, removed or moved while it has
// entries.
pub fn Plan.has_fixed_stages(self) -> Bool { not @log.is_empty() }

pub fn Plan.add_stage(edit self) {
  if @stages.size == max_stages or @has_fixed_stages() { return }
  var id = 1
  while @stages.any(stage => stage.id == id) { id += 1 }

  @stages.push(Stage { id, name: "", pass_rate: 90, wait: 1 })
}

// The only stage can't be removed.
pub fn Plan.remove_stage(edit self, id: Int) {
  if @stages.size == 1 or @has_fixed_stages() { return }
  @stages = @stages.filter(stage => stage.id != id)
}

// A stage's only open day can't be closed.
pub fn Stage.toggle_weekday(edit self, toggled: Weekday) {
  weekdays = Weekday.all.filter(weekday => @weekdays.has(weekday) != (weekday == toggled))
  if not weekdays.is_empty() { @weekdays = weekdays }
}

// It begins as one person who was seen today.
pub fn Stage.add_group(edit self, today: Date) {
  if @groups.size == max_groups { return }
  wait_ends = today.plus_days(@wait) else panic("today is long before the year 9999")
  @groups.push(Group { people: 1, wait_ends })
}

pub fn Plan.toggle_day_off(edit self, date: Date) {
  if @days_off.has(date) { @days_off.retain(other => other != date) } else { @days_off.push(date) }
}
