// Turns a saved letter into a mail. A letter can wait for days, so its mail goes by how things
// stand at each try.
import error
import smtp
import time
import server/mail
import ../share/details { Details }
import ./access
import ./letters { Letter, News }
import ./local_time
import ./mail_settings { Mailer }
import ./mail_words { Sentence, left_line_subject, lines_heading, overlaps_heading, subject_for }
import ./seating { Place }
import ./state { database, Phase, State }

// Returns none if there's nothing left to tell.
pub fn send(mailer: Mailer, site_url: Href, letter: Letter) -> error.Verdict<Text>? {
  member = try database.members().get(letter.guest_id)
  db = database.state()
  update = try still_true(db, letter, Clock.now())
  deliver(mailer, member.name, update.subject(), update.text(db, site_url))
}

fn deliver(mailer: Mailer, email: Str, subject: Str, text: Str) -> error.Verdict<Text> {
  address = smtp.Address.parse_international(email)
    else return :give_up(error.other("a guest's address can't be mailed"), none)
  mail.try_send_smtp(mailer.relay, "", smtp.Mail {
    sender: smtp.Mailbox { name: "", address: mailer.sender },
    to: [smtp.Mailbox { name: "", address }],
    subject,
    text,
  })
}

// ## What's still true

// What's left of a letter, with the guest's `place` at its session by now, and the ids of their
// other sessions that the mail should name because they overlap it.
data Update {
  session_id: Text,
  news: List<News>,
  lines_left: List<Text>,
  place: Place?,
  overlaps: List<Text>,
}

// Returns none if nothing is left.
fn still_true(db: State, letter: Letter, now: Moment) -> Update? {
  (guest_id, session_id) = (letter.guest_id, letter.session_id)
  phase = try db.sessions.get(session_id)?.phase(now)
  place = access.place_of(db, guest_id, session_id)
  news = letter.news.filter(it => is_true(it, letter.news.has(:passed_over), place, phase))

  // Those lines stay left, even if the seat has gone since.
  lines_left = letter.lines_left.filter(id => access.place_of(db, guest_id, id) is none)
  if news.is_empty() and lines_left.is_empty() { return none }
  overlaps = if news.any(it => it is :passed_over | :rescheduled | :reopened) {
    overlaps_with_a_seat(db, letter, place, now)
  } else {
    []
  }

  Update { session_id, news, lines_left, place, overlaps }
}

// Someone who was passed over hears all of that letter, unless they have a place there again.
table is_true(news: News, was_passed_over: Bool, place: Place?, phase: Phase) -> Bool {
  _                                   | true  | none        | _                             => true
  :seated                             | false | some(:seat) | :open or :under_way or :ended => true
  :rescheduled                        | false | some(_)     | :open or :under_way or :ended => true
  :canceled                           | false | some(_)     | :canceled                     => true
  :reopened                           | false | _           | :open or :under_way           => true
  :removed or :was_busy or :was_unfit | false | none        | _                             => true
  _                                   | _     | _           | _                             => false
}

// Returns the guest's other sessions that overlap this one, where either place is a seat.
fn overlaps_with_a_seat(db: State, letter: Letter, place: Place?, now: Moment) -> List<Text> {
  seats = db.overlapping_seats(letter.guest_id, letter.session_id)
  if place != :seat { return seats }
  seats + db.overlapping_lines(letter.guest_id, letter.session_id, now)
}

// ## Writing it

// An update that has no news is about the lines that were left.
fn Update.subject(self) -> Text { subject_for(@news.first() else return left_line_subject) }

fn Update.text(self, db: State, site_url: Href) -> Text {
  sentences = @sentences()
  (spanish, english) = (sentences.map(it => it.in_spanish()), sentences.map(it => it.in_english()))
  "{spanish.join(" ")}\n{english.join(" ")}\n\n{about(db, site_url, @session_id)}"
    + listed(db, site_url, lines_heading, @lines_left)
    + listed(db, site_url, overlaps_heading, @overlaps)
}

fn Update.sentences(self) -> List<Sentence> {
  var sentences = @news.flat_map(it => sentences_for(it, @place))
  if not @lines_left.is_empty() { sentences.push(:left_lines) }
  if @place is not none and not @overlaps.is_empty() { sentences.push(:must_choose) }
  sentences
}

table sentences_for(news: News, place: Place?) -> List<Sentence> {
  :seated      | _           => [:seated]
  :passed_over | _           => [:passed_over]
  :removed     | _           => [:removed]
  :rescheduled | some(_)     => [:rescheduled]
  :rescheduled | none        => [:also_rescheduled]
  :canceled    | _           => [:canceled]
  :reopened    | some(:seat) => [:reopened, :has_seat]
  :reopened    | some(:line) => [:reopened, :in_line]
  :reopened    | none        => [:reopened, :has_no_place]
  :was_busy    | _           => [:was_busy]
  :was_unfit   | _           => [:was_unfit]
}

// Names the guest's other sessions under a heading, if there are any.
fn listed(db: State, site_url: Href, heading: Str, ids: [Text]) -> Text {
  if ids.is_empty() { return "" }
  "\n{heading}:\n\n{ids.map(id => about(db, site_url, id)).join("\n")}"
}

fn about(db: State, site_url: Href, id: Str) -> Text {
  session = db.sessions.get(id) else panic("no session is ever removed")
  link: Href = "{site_url}/sessions/{id}"
  "{summary(session.details)}\n{link}\n"
}

fn summary(details: Details) -> Text {
  (day, hours) = (details.day, local_time.hours_of(details))
  date = "{day.day.zero_pad(2)}-{day.month.zero_pad(2)}-{day.year}"
  span = "{clock_text(hours.starts_at)} – {clock_text(hours.ends_at)}"
  "{details.title}\n{date}, {span}\n{details.address()}"
}

fn clock_text(clock: time.TimeOfDay) -> Text {
  "{clock.hour.zero_pad(2)}:{clock.minute.zero_pad(2)}"
}
