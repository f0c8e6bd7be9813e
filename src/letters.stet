// What a change did to its guests, as it's saved until they've been mailed. outbox.stet sends the
// letters in order, and guest_mail.stet works out what each one says by then.
import bytes { Bytes }
import json { Json }
import server/store

pub type News =
  | seated       // They got a seat from the line.
  | passed_over  // Their turn came while they had an overlapping seat, so they left the line.
  | removed      // Whoever manages the session took them off its lists.
  | rescheduled  // The session has a new day, time, length or place.
  | canceled
  | reopened
  | was_busy   // The reopening cost them their place, since they had an overlapping seat.
  | was_unfit  // The reopening cost them their seat, which their new details didn't fit.

// All that one change did to one guest at one session, in the order that it's told. `lines_left`
// has the overlapping sessions whose lines they left by getting a seat at this one.
pub data Letter { guest_id: Text, session_id: Text, news: List<News>, lines_left: List<Text> = [] }

pub Letter is Json, Bytes {
  is_saved = true
  version = 2

  fn upgrade(take old: LetterV1) -> Letter {
    news = [some(old.news), old.more_news].filter_map(it => it?.upgraded())
    Letter { guest_id: old.guest_id, session_id: old.session_id, news, lines_left: old.lines_left }
  }
}

pub data Unsent { letter: Letter, added_at: Moment }

// The key is the guest's id, the session's id, and a number that rises with each of their letters.
pub type Outbox = store.Table<(Text, Text, Int), Unsent>

// ## As earlier builds saved them

data LetterV1 {
  guest_id: Text,
  session_id: Text,
  news: NewsV1,
  more_news: NewsV1? = none,
  lines_left: List<Text> = [],
}

pub LetterV1 is Json, Bytes { is_saved = true }

type NewsV1 =
  | seated
  | removed
  | moved
  | canceled
  | left_lines
  | passed_over
  | clashes
  | rescheduled
  | reopened
  | has_seat
  | in_line
  | has_no_place
  | was_busy
  | was_unfit

// No build saved the five in the last row, or would have sent one from a letter.
table NewsV1.upgraded(self) -> News? {
  :seated                => some(:seated)
  :passed_over           => some(:passed_over)
  :removed               => some(:removed)
  :moved or :rescheduled => some(:rescheduled)
  :canceled              => some(:canceled)
  :reopened              => some(:reopened)
  :was_busy              => some(:was_busy)
  :was_unfit             => some(:was_unfit)
  :left_lines or :clashes or :has_seat or :in_line or :has_no_place => none
}
