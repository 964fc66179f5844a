// A plan laid out on the calendar. From here on a day is a number: 0 is the first day of planning,
// and the last is the start date.
import time { Date }
import ./log { Count }
import ./outset { Crowd, Outset, max_people }
import ./plan { Group, Plan, Stage, Wait, max_capacity, max_stages }

pub const max_days = 120
pub const max_applicants = 20_000

// This stands for a crowd that never runs out, and for a day's capacity when there's no limit. It's
// more than could ever get past a stage that has one.
pub const endless = max_days * max_capacity + max_people + 1

// One stage's row of the calendar.
pub data Lane {
  // How many people it can see on each whole day, and how many it has already seen on the first.
  slots: List<Size>,
  seen_today: Crowd = 0,
  wait: Wait,
  waiting: Crowd,
  // How many in its groups have ended their wait by each day: those whose result was still to come,
  // and those who had passed.
  undecided: List<Crowd>,
  cleared: List<Crowd>,
} where @undecided.size == @slots.size and @cleared.size == @slots.size

// The slots that are left to plan for. A stage with none left today is full, and not closed, so
// this has no say in who can finish when there's no line.
pub fn Lane.room(self, day: Int) -> Size {
  require 0 <= day < @slots.size
  claim result <= @slots[day] and if day > 0 or @seen_today == 0 { result == @slots[day] }

  if day > 0 or @slots[day] == endless { @slots[day] } else { max(@slots[day] - @seen_today, 0) }
}

// Everyone in the stage's groups whose wait has ended by `day`.
pub fn Lane.released_by(self, day: Int) -> Int {
  require day < @slots.size

  if day < 0 { 0 } else { @undecided[day] + @cleared[day] }
}

pub spec fn Lane.sees_at_most(self, people: Int) -> Bool {
  every slots in @slots { slots <= people }
}

pub type Course {
  pub readonly lanes: List<Lane>,
  pub readonly start_day: Size,
  pub readonly hired: Crowd,
  pub readonly applied_today: Count,
}
  claim 1 <= @lanes.size <= max_stages
  claim @applied_today <= @lanes[0].waiting + @lanes[0].seen_today
  claim every lane in @lanes { lane.slots.size == @start_day + 1 }
  claim every lane in @lanes { only_grows(lane.undecided) and only_grows(lane.cleared) }

pub spec fn only_grows(totals: [Crowd]) -> Bool {
  every later, total in totals {
    every earlier in 0..later { totals[earlier] <= total }
  }
}

pub fn date_on(first_date: Date, day: Int) -> Date {
  claim time.days_between(first_date, result) == day

  first_date.plus_days(day) else panic("every day of a course is on or before its start date")
}

// Work begins in the morning, so no stage sees anyone on the start date itself.
fn slots_on(plan: Plan, stage: Stage, date: Date) -> Size {
  if date >= plan.start_date or not plan.is_open(stage, date) { return 0 }
  stage.capacity else endless
}

// How many people in the groups, of those who have passed or of those who haven't, end their wait
// on or before the date with this day number.
pub spec fn due_by(groups: [Group], has_passed: Bool, day_number: Int) -> Int {
  groups.sum(group => {
    if group.has_passed == has_passed and group.wait_ends.day_number() <= day_number {
      group.people
    } else {
      0
    }
  })
}

// A wait that ended before the first date counts from then.
fn released(groups: [Group], has_passed: Bool, first_date: Date, days: Size) -> List<Crowd> {
  claim result.size == days and only_grows(result)
  claim every day, total in result {
    total == due_by(groups, has_passed, first_date.day_number() + day)
  }

  List.filled_by(days, day => groups.sum(group => {
    is_due =
      group.has_passed == has_passed and time.days_between(first_date, group.wait_ends) <= day
    if is_due { group.people } else { 0 }
  }))
}

pub fn Course.of(plan: Plan, outset: Outset) -> Course {
  require outset.fits(plan)
  claim result.start_day == plan.start_date.day_number() - outset.date.day_number()
  claim result.lanes.size == plan.stages.size and result.hired == outset.hired
  claim result.applied_today == outset.applied_today
  claim every at, stage in plan.stages {
    result.lanes[at].wait == stage.wait
      and result.lanes[at].waiting == outset.stages[at].waiting
      and result.lanes[at].seen_today == outset.stages[at].seen_today
  }

  // A stage has its capacity on the days that it's open before the start date, and no slots
  // otherwise.
  claim every at, stage in plan.stages {
    every day, slots in result.lanes[at].slots {
      is_working = day < result.start_day and plan.is_open(stage, date_on(outset.date, day))
      slots == if is_working { stage.capacity else endless } else { 0 }
    }
  }

  // Each group counts from its own date, and never before.
  claim every at, stage in outset.stages {
    every day in 0..=result.start_day {
      result.lanes[at].undecided[day] == due_by(stage.groups, false, outset.date.day_number() + day)
        and result.lanes[at].cleared[day]
          == due_by(stage.groups, true, outset.date.day_number() + day)
    }
  }

  start_day = time.days_between(outset.date, plan.start_date)
  lanes = List.filled_by(plan.stages.size, at => {
    (stage, people) = (plan.stages[at], outset.stages[at])
    Lane {
      slots: List.filled_by(start_day + 1, day => slots_on(plan, stage, date_on(outset.date, day))),
      seen_today: people.seen_today,
      wait: stage.wait,
      waiting: people.waiting,
      undecided: released(people.groups, false, outset.date, start_day + 1),
      cleared: released(people.groups, true, outset.date, start_day + 1),
    }
  })

  Course { lanes, start_day, hired: outset.hired, applied_today: outset.applied_today }
}

// Whether someone who reaches `stage` on `day`, passes everything and never stands in line is ready
// by the start date. One past the last stage is the job itself.
pub spec fn Course.can_finish(self, stage: Int, day: Int) -> Bool {
  require 0 <= stage <= @lanes.size and day >= 0
  decreases (@lanes.size - stage, max(@start_day + 1 - day, 0))

  if day > @start_day { return false }
  if stage == @lanes.size { return true }
  lane = @lanes[stage]
  (lane.slots[day] > 0 and @can_finish(stage + 1, day + lane.wait)) or @can_finish(stage, day + 1)
}

// The last day on which someone can reach `stage` and still finish, or -1 if there's no such day.
pub fn Course.deadline(self, stage: Size) -> Int {
  require stage <= @lanes.size
  claim -1 <= result <= @start_day
  claim every day: Size { @can_finish(stage, day) == (day <= result) }
  decreases @lanes.size - stage

  lane = @lanes.get(stage) else return @start_day
  var day = max(@deadline(stage + 1) - lane.wait, -1)
  while day >= 0 and lane.slots[day] == 0 { day -= 1 }

  day
}

pub proof fn a_stage_leaves_time_for_its_wait(course: Course, stage: Size) {
  require stage < course.lanes.size

  spec last = course.deadline(stage)
  claim last < 0 or last + course.lanes[stage].wait <= course.deadline(stage + 1)
}

// The people in the lines of the first so many stages, and in those of their groups that can
// finish.
pub spec fn Course.on_their_way(self, stages: Int) -> Int {
  require 0 <= stages <= @lanes.size
  claim result >= 0
  decreases stages

  if stages == 0 { return 0 }
  lane = @lanes[stages - 1]
  @on_their_way(stages - 1) + lane.waiting + lane.released_by(@deadline(stages))
}

// Whether this is `other` with at least its slots, and with at least those of its lines, groups and
// room that are in time.
pub spec fn Course.is_as_good_as(self, other: Course) -> Bool {
  @lanes.size == other.lanes.size
    and @start_day == other.start_day
    and @hired == other.hired
    and every stage, lane in @lanes {
      theirs = other.lanes[stage]
      lane.wait == theirs.wait
        and (if other.can_finish(stage, 0) { lane.waiting >= theirs.waiting })
        and every day in 0..=@start_day {
          lane.slots[day] >= theirs.slots[day]
            and (if other.can_finish(stage + 1, day + lane.wait) {
              lane.room(day) >= theirs.room(day)
            })
            and if other.can_finish(stage + 1, day) {
              lane.undecided[day] >= theirs.undecided[day]
                and lane.cleared[day] >= theirs.cleared[day]
            }
        }
    }
}

// The most people that a stage can still see by its deadline, if the stages before it had no limit
// and passed everyone.
pub fn Course.places_in_time(self, stage: Size) -> Int {
  require stage < @lanes.size

  @places_by(stage, @deadline(stage))
}

// Whether, in the same way, a stage would still have a line when its deadline has passed.
pub fn Course.leaves_a_line(self, stage: Size) -> Bool {
  require stage < @lanes.size

  @deadline(stage) >= 0 and @most_to_reach(stage, @deadline(stage)) > @places_in_time(stage)
}

pub fn Course.places_by(self, stage: Size, day: Int) -> Int {
  require stage < @lanes.size and day <= @start_day
  decreases max(day + 1, 0)

  if day < 0 { return 0 }
  min(@most_to_reach(stage, day), @places_by(stage, day - 1) + @lanes[stage].room(day))
}

// The most people who can have reached a stage by `day`. Until applicants can get there, it's only
// those who were in line for it or for an earlier one, or in an earlier one's groups.
pub fn Course.most_to_reach(self, stage: Size, day: Int) -> Int {
  require stage < @lanes.size and day <= @start_day
  decreases (stage, 0)

  if stage == 0 { return @lanes[0].waiting + endless }
  before = @lanes[stage - 1]
  @lanes[stage].waiting + before.released_by(day) + @most_to_leave(stage - 1, day - before.wait)
}

// With no limit, a stage clears its whole line on each day that it's open.
pub fn Course.most_to_leave(self, stage: Size, day: Int) -> Int {
  require stage < @lanes.size and day <= @start_day
  decreases (stage, max(day + 2, 1))

  if day < 0 { return 0 }
  if @lanes[stage].slots[day] > 0 {
    @most_to_reach(stage, day)
  } else {
    @most_to_leave(stage, day - 1)
  }
}
