// What a facilitator announces about a session. A form shows the message that follows each `where`.
import time
import ./districts { District }

pub type Title = Text
  where not it.is_blank() and it.char_count() <= 100, "Enter a topic of up to 100 characters."

pub type Description = Text
  where it.char_count() <= 1_500, "Keep the description to 1,500 characters."

pub type Venue = Text
  where not it.is_blank() and it.char_count() <= 150, "Enter a place of up to 150 characters."

pub type Minutes = Int where 15 <= it <= 480, "A session lasts from 15 to 480 minutes."

// `day` and `starts_at` are as they were posted, by the venue's calendar and clocks. The clocks may
// skip that time, so show a session's `local_time.Hours` instead.
pub data Details {
  title: Title,
  description: Description = "",
  venue: Venue,
  district: District,
  day: time.Date,
  starts_at: time.TimeOfDay,
  minutes: Minutes = 120,
}

pub fn Details.address(self) -> Text { "{@venue}, {@district.label}" }
