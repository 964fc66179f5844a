// Plans to begin from.
import time { Date }
import ./plan { Plan, Stage, Weekday }

pub table Example | title: Str {
  warehouse       | "Warehouse: 40 pickers in three weeks"
  call_center     | "Call center: too few interviewers"
  drivers         | "Drivers: 120 for the peak season"
  festival        | "Festival: 60 stewards by Saturday"
}

pub fn Example.plan(self, today: Date) -> Plan {
  match self {
    :warehouse => warehouse(today)
    :call_center => call_center(today)
    :drivers => drivers(today)
    :festival => festival(today)
  }
}

fn days_after(date: Date, days: Int) -> Date {
  date.plus_days(days) else panic("today is long before the year 9999")
}

// Every example begins on a Monday, so that it has the same answer whenever it's opened.
fn coming_monday(today: Date) -> Date { days_after(today, (8 - today.weekday()) % 7) }

pub fn warehouse(today: Date) -> Plan {
  monday = coming_monday(today)
  Plan {
    workers: 40,
    recruit_from: monday,
    start_date: days_after(monday, 21),
    confidence: 90,
    no_show_rate: 15,
    stages: [
      Stage { id: 1, name: "Phone screen", pass_rate: 55, wait: 2, capacity: 40 },
      Stage { id: 2, name: "Interview", pass_rate: 65, wait: 2, capacity: 20 },
      Stage { id: 3, name: "Background check", pass_rate: 85, wait: 4 },
      Stage {
        id: 4,
        name: "Orientation",
        pass_rate: 90,
        wait: 1,
        capacity: 30,
        weekdays: [:tuesday, :thursday],
      },
    ],
  }
}

fn call_center(today: Date) -> Plan {
  monday = coming_monday(today)
  Plan {
    workers: 25,
    recruit_from: monday,
    start_date: days_after(monday, 21),
    confidence: 90,
    no_show_rate: 10,
    stages: [
      Stage { id: 1, name: "Typing test", pass_rate: 60, wait: 1 },
      Stage { id: 2, name: "Interview", pass_rate: 50, wait: 2, capacity: 6 },
      Stage { id: 3, name: "References", pass_rate: 90, wait: 5, capacity: 10 },
    ],
  }
}

fn drivers(today: Date) -> Plan {
  monday = coming_monday(today)
  Plan {
    workers: 120,
    recruit_from: monday,
    start_date: days_after(monday, 42),
    confidence: 95,
    no_show_rate: 12,
    stages: [
      Stage { id: 1, name: "License check", pass_rate: 70, wait: 2 },
      Stage { id: 2, name: "Interview", pass_rate: 65, wait: 1, capacity: 24 },
      Stage {
        id: 3,
        name: "Road test",
        pass_rate: 75,
        wait: 1,
        capacity: 22,
        weekdays: [:monday, :wednesday, :friday, :saturday],
      },
      Stage { id: 4, name: "Drug screen", pass_rate: 92, wait: 4 },
      Stage {
        id: 5,
        name: "Safety course",
        pass_rate: 95,
        wait: 2,
        capacity: 45,
        weekdays: [:thursday],
      },
    ],
  }
}

fn festival(today: Date) -> Plan {
  monday = coming_monday(today)
  Plan {
    workers: 60,
    recruit_from: monday,
    start_date: days_after(monday, 5),
    confidence: 80,
    no_show_rate: 30,
    hired: 20,
    stages: [
      Stage { id: 1, name: "Video call", pass_rate: 80, wait: 0, capacity: 35, waiting: 12 },
      Stage { id: 2, name: "ID check", pass_rate: 90, wait: 1 },
      Stage {
        id: 3,
        name: "Briefing",
        pass_rate: 95,
        wait: 1,
        capacity: 50,
        weekdays: [:wednesday, :friday],
      },
    ],
  }
}
