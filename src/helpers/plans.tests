// What a facilitator fills in.
import time
import ../../share/details { Details, Minutes, Title }
import ../../share/districts { District }
import ../../share/mix { Minimum, Mix }
import ../hosting { Plan }

// By default it has two seats and no minimums. A scene starts on 2027-03-01, just after 6:00 in
// Santiago.
pub fn plan_for(
  title: Title,
  at: Str = "18:30",
  day: Str = "2030-03-10",
  minutes: Minutes = 120,
  district: District = :maipu,
  mix: Mix = Mix { seats: 2, ages: [], districts: [] },
) -> Plan {
  details = Details {
    title,
    venue: "Public library",
    district,
    day: date_of(day),
    starts_at: time_of(at),
    minutes,
  }

  Plan { details, mix }
}

pub fn date_of(day: Str) -> time.Date { time.Date.parse(day) else panic("that isn't a date") }

pub fn time_of(clock: Str) -> time.TimeOfDay {
  time.TimeOfDay.parse(clock) else panic("that isn't a time")
}

// It has two seats, and one is for someone of 60 or over.
pub fn keeping_one(plan: Plan) -> Plan {
  Plan { ..plan, mix: Mix { ..plan.mix, ages: [Minimum { group: :from_60, count: 1 }] } }
}
