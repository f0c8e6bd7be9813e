// The two details that a resident gives, which are all that decides whether they get a seat.
import ./districts { District }

pub table AgeGroup | label: Str {
  from_18          | "18–29"
  from_30          | "30–44"
  from_45          | "45–59"
  from_60          | "60+"
}

pub data Background { age: AgeGroup, district: District }
