// Finds the stage to name when more applicants can't help.
import ./compare { no_raise_beats_lifting_every_limit, only_raises_capacities }
import ./deck { Deck }
import ./forecast { Forecast, no_applicants_beat_the_ceiling, percent }
import ./intake { flood }
import ./places { people_past, the_ceiling_is_set_by_time_and_places }
import ./outset { Outset }
import ./plan { Plan }

// A stage is given by its position.
pub type Holdup =
  // Nobody who applies can finish in time. This stage keeps the first of them longest.
  | too_slow(stage: Size, days: Int)
  // The same, but recruiting has begun, so that's no fault of the stage.
  | too_late(stage: Size, days: Int)
  // This stage has too few places between the day that people can reach it and its deadline.
  | full(stage: Size, places: Int)
  // Enough applicants would do, but that's more than the page plans for. This stage passes the
  // fewest.
  | too_strict(stage: Size)
  // The same, but the first day loses a larger share than any stage does.
  | too_few_show_up

pub fn Holdup.asks_for_more_applicants(self) -> Bool { self is :too_strict(_) | :too_few_show_up }

// What the page says when it gives each reason.
pub spec fn Holdup.is_true_of(self, plan: Plan, outset: Outset, forecast: Forecast) -> Bool {
  require outset.fits(plan) and forecast.course.lanes.size == plan.stages.size

  can_finish = forecast.course.can_finish(0, 0)
  more_would_do = not forecast.is_reachable() and forecast.ceiling() >= plan.confidence
  lifting_would_do = not forecast.is_reachable()
    and Forecast.of(plan.without_limits(), outset, forecast.decks).is_reachable()
  show_rate = 100 - plan.no_show_rate
  match self {
    :too_slow(stage, _) | :too_late(stage, _) => stage < plan.stages.size
      and not can_finish
      and not more_would_do
      and not lifting_would_do
      and (self is :too_late(_, _)) == (plan.recruit_from < outset.date)
    :full(stage, places) => stage < plan.stages.size
      and plan.stages[stage].capacity is not none
      and places == forecast.course.places_in_time(stage)
      and (can_finish or lifting_would_do)
      and not more_would_do
    :too_strict(stage) => stage < plan.stages.size
      and more_would_do
      and plan.stages[stage].pass_rate <= show_rate
      and every other in plan.stages { plan.stages[stage].pass_rate <= other.pass_rate }
    :too_few_show_up => more_would_do and every stage in plan.stages { show_rate < stage.pass_rate }
  }
}

// What's holding things up, unless it's just too late.
pub fn Holdup.name(self, plan: Plan) -> Text? {
  match self {
    :too_late(_, _) => none
    :too_slow(stage, _) | :full(stage, _) | :too_strict(stage) => plan.stage_name(stage)
    :too_few_show_up => "The first day"
  }
}

// Whether a stage's limit would keep the order out of reach even if no other stage had one.
spec fn is_a_wall(plan: Plan, outset: Outset, decks: [Deck], stage: Size) -> Bool {
  Forecast.of(plan.with_only_limit(stage), outset, decks).ceiling() < plan.confidence
}

// If there's a stage without whose raising nothing could work, then this is such a stage.
pub spec fn is_worth_raising(plan: Plan, outset: Outset, decks: [Deck], stage: Size) -> Bool {
  stage < plan.stages.size and every other, it in plan.stages {
    if it.capacity is not none and is_a_wall(plan, outset, decks, other) {
      is_a_wall(plan, outset, decks, stage)
    }
  }
}

// Whether some raise to the limits would save an order that no number of applicants can.
pub spec fn needs_higher_limits(plan: Plan, outset: Outset, decks: [Deck]) -> Bool {
  Forecast.of(plan, outset, decks).ceiling() < plan.confidence and any raised: Plan {
    only_raises_capacities(plan, raised) and Forecast.of(raised, outset, decks).is_reachable()
  }
}

// There's none if the order is within reach, and enough applicants would make it all but certain.
pub fn find_holdup(plan: Plan, outset: Outset, decks: [Deck]) -> Holdup? {
  require outset.fits(plan) and decks.size == plan.stages.size + 1
  spec odds = Forecast.of(plan, outset, decks)
  claim (result is none) == (odds.is_reachable() and odds.ceiling() == 100)
  claim if result is some(holdup) { holdup.is_true_of(plan, outset, odds) }
  claim if result is some(:full(stage, _)) { is_worth_raising(plan, outset, decks, stage) }

  // Nobody is sent to a stage that's only slow when it's the limits that are in the way.
  claim if needs_higher_limits(plan, outset, decks) { result is some(:full(_, _)) }

  // Nobody is sent looking for more applicants when a stage has too few places for the order.
  claim if result is some(holdup) and holdup.asks_for_more_applicants() {
    every stage in 0..plan.stages.size {
      if odds.course.places_in_time(stage) returns places {
        places + people_past(odds.course, stage) >= plan.workers
      }
    }
  }

  forecast = Forecast.of(plan, outset, decks)
  proof the_ceiling_is_set_by_time_and_places(forecast)
  proof no_raise_beats_lifting_every_limit(plan, outset, decks)
  proof no_applicants_beat_the_ceiling(forecast, flood.applied(forecast.course))
  prove if every stage in plan.stages { stage.capacity is none } { plan.without_limits() == plan }
  (is_reachable, ceiling) = (forecast.is_reachable(), forecast.ceiling())
  if is_reachable and ceiling == 100 { return none }

  // When no applicant can finish, a limit may still hold back the people who are on their way.
  if forecast.course.deadline(0) < 0
      and (is_reachable or not Forecast.of(plan.without_limits(), outset, decks).is_reachable()) {
    return slowest_stage(plan, outset)
  }

  is_only_short_of_applicants = not is_reachable and ceiling >= plan.confidence
  if not is_only_short_of_applicants and fullest_stage(plan, outset, decks) is some(stage) {
    return :full(stage, forecast.course.places_in_time(stage))
  }

  strictest =
    plan.positions().min_by(at => plan.stages[at].pass_rate) else panic("a plan has a stage")
  if 100 - plan.no_show_rate < plan.stages[strictest].pass_rate { return :too_few_show_up }
  :too_strict(strictest)
}

// Follows someone who applies on the first day of planning, and counts both a stage's wait and the
// days until it's open.
fn slowest_stage(plan: Plan, outset: Outset) -> Holdup {
  claim result is :too_slow(stage, _) | :too_late(stage, _) and stage < plan.stages.size
  claim (result is :too_late(_, _)) == (plan.recruit_from < outset.date)

  var day = 0, slowest: Size = 0, longest = 0
  for at, stage in plan.stages {
    arrived = day
    while outset.date.plus_days(day) is some(date) and not plan.is_open(stage, date) { day += 1 }
    day += stage.wait
    if day - arrived > longest { (slowest, longest) = (at, day - arrived) }
  }

  if plan.recruit_from < outset.date { return :too_late(slowest, longest) }
  :too_slow(slowest, longest)
}

// How much a stage's limit is to blame, with no end of applicants. The fields are compared from the
// top, and the first that differs decides. In each, more is more to blame, and true beats false.
data Blame {
  // Whether it would keep the order out of reach even as the only limit.
  is_a_wall: Bool,
  // The workers that it costs: what lifting it would gain, plus what it would lose as the only
  // limit. Two tight stages can hide each other, so the gain alone may be nothing. This leaves out
  // a part of the sum that's the same for every stage.
  cost: Int,
  // The fewer workers it would let through as the only limit, the tighter it is.
  tightness: Int,
  // Whether it has a day's worth of people to see, or too few places left for those that it has.
  is_busy: Bool,
}

Blame is Ordered

fn Blame.of(plan: Plan, outset: Outset, decks: [Deck], at: Size) -> Blame {
  lifted = Forecast.of(plan.with_capacity(at, none), outset, decks)
  alone = Forecast.of(plan.with_only_limit(at), outset, decks)
  turnouts_alone = alone.endless_turnouts()
  capacity = plan.stages[at].capacity else panic("only a stage with a limit is blamed for it")
  Blame {
    is_a_wall: percent(alone.count_filled(turnouts_alone)) < plan.confidence,
    cost: alone.shortfall(turnouts_alone) - lifted.shortfall(lifted.endless_turnouts()),
    tightness: -turnouts_alone.sum(),
    is_busy: alone.course.places_in_time(at) >= capacity or alone.course.leaves_a_line(at),
  }
}

// The stage whose limit is most to blame, or the earliest of those that tie.
fn fullest_stage(plan: Plan, outset: Outset, decks: [Deck]) -> Size? {
  claim (result is none) == every stage in plan.stages { stage.capacity is none }
  claim if result is some(at) {
    is_worth_raising(plan, outset, decks, at) and plan.stages[at].capacity is not none
  }

  limited = plan.positions().filter(at => plan.stages[at].capacity is not none)
  limited.max_by(at => Blame.of(plan, outset, decks, at))
}
