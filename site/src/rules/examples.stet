// Plans to begin from.
import time { Date }
import ./plan { Plan, Stage, Weekday }

fn days_after(date: Date, days: Int) -> Date {
  date.plus_days(days) else panic("today is long before the year 9999")
}

// Every example begins on a Monday, so that it has the same answer whenever it's opened.
fn coming_monday(today: Date) -> Date { days_after(today, (8 - today.weekday()) % 7) }

pub fn warehouse(today: Date) -> Plan {
  monday = coming_monday(today)
  Plan {
    workers: 40,
    recruit_from: monday,
    start_date: days_after(monday, 21),
    confidence: 90,
    no_show_rate: 15,
    stages: [
      Stage { id: 1, name: "Phone screen", pass_rate: 55, wait: 2, capacity: 40 },
      Stage { id: 2, name: "Interview", pass_rate: 65, wait: 2, capacity: 20 },
      Stage { id: 3, name: "Background check", pass_rate: 85, wait: 4 },
      Stage {
        id: 4,
        name: "Orientation",
        pass_rate: 90,
        wait: 1,
        capacity: 30,
        weekdays: [:tuesday, :thursday],
      },
    ],
  }
}
