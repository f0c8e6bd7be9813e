// What a facilitator fills in.
import time
import ../../share/details { Details, Title }
import ../../share/mix { Minimum, Mix, small_mix }
import ../hosting { Plan }

// A scene starts on 2027-03-01, just after 6:00 in Santiago.
pub fn details_on(day: Str) -> Details {
  Details {
    title: "Water rights",
    venue: "Public library",
    district: :maipu,
    day: time.Date.parse(day) else panic("that isn't a date"),
    starts_at: time.TimeOfDay.of(18, 30, 0) else never,
  }
}

pub fn plan_for(title: Title, day: Str = "2027-03-10", mix: Mix = small_mix) -> Plan {
  Plan { details: Details { ..details_on(day), title }, mix }
}

pub fn plan_at(title: Title, clock: Str, day: Str = "2030-03-10") -> Plan {
  var plan = plan_for(title, day: day, mix: Mix { seats: 2, ages: [], districts: [] })
  plan.details.starts_at = time.TimeOfDay.parse(clock) else panic("that isn't a time")
  plan
}

// It has two seats, and one is for someone of 60 or over.
pub fn keeping_one(plan: Plan) -> Plan {
  Plan { ..plan, mix: Mix { ..plan.mix, ages: [Minimum { group: :from_60, count: 1 }] } }
}
