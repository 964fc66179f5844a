// The ribbons behind the calendar's numbers. A day is 100 units wide, and a row is 100 high.
import ../rules/legs { Leg }
import ../rules/preview { Preview }

// How wide the busiest day's ribbons are. A shorter calendar has wider columns but no taller rows,
// so under three weeks they take less of a column, down to a quarter where it stops growing.
fn widest_day(days: Int) -> F64 { F64((80 * days / 22).clamp(25, 80)) }

data Ribbon { leg: Leg, top_x: F64, bottom_x: F64, width: F64 }

pub view Ribbons(preview: Preview, traced_day: Int?) {
  live ribbons = lay_out(preview)

  <svg
    viewBox="0 0 {preview.dates.size * 100} {(preview.schedule.stages.size + 2) * 100}"
    preserveAspectRatio="none"
    aria-hidden="true"
    class.tracing={traced_day is not none}
  >
    for at, ribbon in @ribbons key at {
      <path
        d={curve(ribbon)}
        style.--width={ribbon.width}
        class.late={ribbon.leg.is_late}
        class.traced={traced_day is some(day) and ribbon.leg.applied_on == day}
      />
    }
  </svg>
}

// Every ribbon has the same width for each person, so they narrow as people drop out. Only the
// start date, where they all meet, squeezes them to fit.
fn lay_out(preview: Preview) -> List<Ribbon> {
  var leaving = Map<(Int, Int), Int>(), arriving = Map<(Int, Int), Int>()
  for leg in preview.legs {
    leaving.get_or_insert((leg.to_stage, leg.from_day), 0) += leg.people
    arriving.get_or_insert((leg.to_stage, leg.to_day), 0) += leg.people
  }

  (busiest, widest) = (preview.schedule.busiest_day(), widest_day(preview.dates.size))
  tops = stack(preview.legs, leaving, busiest, widest, leg => leg.from_day)
  bottoms = stack(preview.legs, arriving, busiest, widest, leg => leg.to_day)
  List.filled_by(preview.legs.size, at => Ribbon {
    leg: preview.legs[at],
    top_x: tops[at],
    bottom_x: bottoms[at],
    width: F64(preview.legs[at].people) * widest / F64(busiest),
  })
}

// Puts the ends that share a day side by side, centered on it, and returns the middle of each.
fn stack(
  legs: [Leg],
  totals: Map<(Int, Int), Int>,
  busiest: Int,
  widest: F64,
  day_of: fn(Leg) -> Int,
) -> List<F64> {
  var placed = Map<(Int, Int), Int>(), middles = List<F64>()
  for leg in legs {
    place = (Int(leg.to_stage), day_of(leg))
    total = totals.get(place) else panic("every leg was counted")
    edit before = placed.get_or_insert(place, 0)
    people_from_center = F64(before) + F64(leg.people - total) / 2.0
    middles.push(
      F64(day_of(leg) * 100 + 50) + people_from_center * widest / F64(max(busiest, total))
    )
    before += leg.people
  }

  middles
}

fn curve(ribbon: Ribbon) -> Text {
  (top, bottom) = (ribbon.top_x.to_fixed(1), ribbon.bottom_x.to_fixed(1))
  y = ribbon.leg.to_stage * 100 + 50
  "M{top},{y} v5 C{top},{y + 55} {bottom},{y + 45} {bottom},{y + 95} v5"
}
