// Mail that tells a guest what happened while they weren't looking. It's queued in the change that
// it's about, so a crash can't lose it. Each one is in Spanish and then in English.
import error
import json { Json }
import smtp
import time
import server/backend { Tx }
import server/mail
import ../share/details { Details }
import ./access
import ./local_time
import ./mail_settings { Mailer }
import ./outbox
import ./outbox { Outbox }
import ./seating { Place }
import ./state { database, State }
import ./turns { Comeback, Turn }

// `rescheduled` is `moved` for someone who has no place there now.
pub type News =
  | seated
  | removed
  | moved
  | canceled
  | left_lines
  | passed_over
  | clashes
  | rescheduled
  | reopened
  | has_seat
  | in_line
  | has_no_place
  | was_busy
  | was_unfit

table News.subject(self) -> Str {
  :seated                            => "Tienes un asiento / You have a seat"
  :removed or :has_no_place          => "Ya no estás en la lista / You're no longer on the list"
  :moved or :rescheduled or :clashes => "Cambió el horario o el lugar / The time or place has changed"
  :canceled                          => "Se canceló el diálogo / The session is canceled"
  :left_lines                        => "Saliste de una lista de espera / You've left a waiting list"
  :passed_over                       => "Saliste de una lista de espera / You've left a waiting list"
  :reopened or :has_seat or :in_line => "El diálogo se reabrió / The session is on again"
  :was_busy or :was_unfit            => "Ya no estás en la lista / You're no longer on the list"
}

table News.in_spanish(self) -> Str {
  :seated       => "Se abrió un asiento y es tuyo. Si ya no puedes ir, libéralo para otra persona."
  :removed      => "Quien facilita este diálogo te quitó de su lista."
  :moved        => "Cambió la fecha, la hora, la duración o el lugar de este diálogo. Conservas tu puesto."
  :canceled     => "Lo sentimos: este diálogo se canceló."
  :left_lines   => "Al recibir un asiento aquí, saliste de las listas de espera que coincidían en horario."
  :passed_over  => "Llegó tu turno en este diálogo cuando ya tenías un asiento a la misma hora. Por eso conservaste ese asiento y saliste de esta lista de espera."
  :clashes      => "Ahora coincide en horario con otro de tus diálogos. Por favor, elige a cuál irás."
  :rescheduled  => "Además, cambió la fecha, la hora, la duración o el lugar de este diálogo."
  :reopened     => "Este diálogo se reabrió, y se hará en el horario y el lugar que se indican abajo."
  :has_seat     => "Tienes un asiento. Si ya no puedes ir, libéralo para otra persona."
  :in_line      => "Estás en la lista de espera."
  :has_no_place => "No tienes un asiento ni estás en la lista de espera."
  :was_busy     => "Tenías otro asiento a la misma hora, así que lo conservaste y saliste de la lista de este diálogo."
  :was_unfit    => "Con tus nuevos datos, tu asiento habría sido uno reservado para otros grupos, así que saliste de la lista de este diálogo."
}

table News.in_english(self) -> Str {
  :seated       => "A seat has opened, and it's yours. If you can't come, give it up for someone else."
  :removed      => "This session's facilitator has taken you off its list."
  :moved        => "This session's day, time, length or place has changed. You keep your place."
  :canceled     => "We're sorry: this session has been canceled."
  :left_lines   => "When you got a seat here, you left the waiting lists that overlapped it."
  :passed_over  => "Your turn came at this session while you had a seat at the same time. So you kept that seat, and left this waiting list."
  :clashes      => "It now overlaps another of your sessions. Please choose which one you'll go to."
  :rescheduled  => "This session's day, time, length or place has also changed."
  :reopened     => "This session is on again, at the time and place below."
  :has_seat     => "You have a seat. If you can't come, give it up for someone else."
  :in_line      => "You're on the waiting list."
  :has_no_place => "You have no seat, and aren't on the waiting list."
  :was_busy     => "You had another seat at the same time, so you kept that one, and left this session's list."
  :was_unfit    => "With your new details, your seat would have been one that's kept for other groups, so you left this session's list."
}

const lines_heading = "Listas de espera de las que saliste / Waiting lists that you left"
const clashes_heading = "Tus otros diálogos a la misma hora / Your other sessions at the same time"

// Letters can wait for days, so each is only sent if it's true by then.
table News.is_true(self, place: Place?, is_canceled: Bool, has_ended: Bool) -> Bool {
  :seated                                  | some(:seat) | false | _     => true
  :moved                                   | some(_)     | false | _     => true
  :canceled                                | some(_)     | true  | _     => true
  :removed or :passed_over or :rescheduled | none        | _     | _     => true
  :reopened                                | _           | false | false => true
  :was_busy or :was_unfit                  | none        | _     | _     => true
  _                                        | _           | _     | _     => false
}

// A letter about a reopening says where the guest stands by the time that it's sent.
table standing_news(place: Place?) -> News {
  some(:seat) => :has_seat
  some(:line) => :in_line
  none        => :has_no_place
}

// One change sends a guest one letter about a session, which has `more_news` if it did two things
// to them there.
pub data Letter {
  guest_id: Text,
  session_id: Text,
  news: News,
  more_news: News? = none,
  lines_left: List<Text> = [],
}

pub Letter is Json { is_saved = true }

pub fn tell(edit unsent: Outbox, edit tx: Tx, guest_ids: [Text], session_id: Str, news: News) {
  for guest_id in guest_ids {
    outbox.add(edit unsent, edit tx, Letter { guest_id, session_id, news })
  }
}

// `is_moved` says that the same change gave the session a new time or place.
pub fn tell_turns(
  edit unsent: Outbox,
  edit tx: Tx,
  turns: [Turn],
  session_id: Str,
  is_moved: Bool = false,
) {
  for turn in turns {
    guest_id = turn.guest_id
    outbox.add(edit unsent, edit tx, match turn.outcome {
      :moved_up(lines_left) => Letter {
        guest_id,
        session_id,
        news: :seated,
        more_news: if is_moved { :moved } else { none },
        lines_left,
      }
      :passed_over => Letter {
        guest_id,
        session_id,
        news: :passed_over,
        more_news: if is_moved { :rescheduled } else { none },
      }
    })
  }
}

pub fn tell_comebacks(edit unsent: Outbox, edit tx: Tx, comebacks: [Comeback], session_id: Str) {
  for comeback in comebacks {
    letter = Letter { guest_id: comeback.guest_id, session_id, news: :reopened }
    outbox.add(edit unsent, edit tx, match comeback.fate {
      :seated(lines_left) => Letter { ..letter, lines_left }
      :waiting => letter
      :busy => Letter { ..letter, more_news: :was_busy }
      :unfit => Letter { ..letter, more_news: :was_unfit }
    })
  }
}

// Returns none if there's nothing left to tell. The session is read at each try, so a late mail has
// its latest time and place.
pub fn send(mailer: Mailer, site_url: Href, letter: Letter) -> error.Verdict<Text>? {
  member = try database.members().get(letter.guest_id)
  db = database.state()
  session = try db.sessions.get(letter.session_id)
  place = access.place_of(db, letter.guest_id, letter.session_id)
  var news = [some(letter.news), letter.more_news]
    .filter_map(it => it)
    .filter(it => it.is_true(place, session.is_canceled, session.ends() <= Clock.now()))
  if news.has(:reopened) { news.insert(1, standing_news(place)) }

  // Those lines stay left, even if the seat has gone since.
  lines_left = letter.lines_left.filter(id => access.place_of(db, letter.guest_id, id) is none)
  if not lines_left.is_empty() { news.push(:left_lines) }
  clashes = if news.any(it => it is :moved | :passed_over | :reopened) {
    clashes_of(db, letter, place)
  } else {
    []
  }

  if news.any(it => it is :moved | :has_seat | :in_line) and not clashes.is_empty() {
    news.push(:clashes)
  }

  headline = try news.first()
  (spanish, english) = (news.map(it => it.in_spanish()), news.map(it => it.in_english()))
  address = smtp.Address.parse_international(member.name)
    else return :give_up(error.other("a guest's address can't be mailed"), none)
  message = smtp.Mail {
    sender: smtp.Mailbox { name: "", address: mailer.sender },
    to: [smtp.Mailbox { name: "", address }],
    subject: headline.subject(),
    text: "{spanish.join(" ")}\n{english.join(" ")}\n\n{about(db, site_url, letter.session_id)}"
      + listed(db, site_url, lines_heading, lines_left)
      + listed(db, site_url, clashes_heading, clashes),
  }

  mail.try_send_smtp(mailer.relay, "", message)
}

// Returns the guest's other sessions that overlap this one, where either place is a seat.
fn clashes_of(db: State, letter: Letter, place: Place?) -> List<Text> {
  seats = db.seats_during(letter.guest_id, letter.session_id)
  if place != :seat { return seats }
  seats + db.lines_during(letter.guest_id, letter.session_id, Clock.now())
}

// Names the guest's other sessions under a heading, if there are any.
fn listed(db: State, site_url: Href, heading: Str, ids: [Text]) -> Text {
  if ids.is_empty() { return "" }
  "\n{heading}:\n\n{ids.map(id => about(db, site_url, id)).join("\n")}"
}

fn about(db: State, site_url: Href, id: Str) -> Text {
  session = db.sessions.get(id) else panic("no session is ever removed")
  link: Href = "{site_url}/sessions/{id}"
  "{summary(session.details)}\n{link}\n"
}

fn summary(details: Details) -> Text {
  (day, hours) = (details.day, local_time.hours_of(details))
  date = "{day.day.zero_pad(2)}-{day.month.zero_pad(2)}-{day.year}"
  span = "{clock_text(hours.starts_at)} – {clock_text(hours.ends_at)}"
  "{details.title}\n{date}, {span}\n{details.venue}, {details.district.label}"
}

fn clock_text(clock: time.TimeOfDay) -> Text {
  "{clock.hour.zero_pad(2)}:{clock.minute.zero_pad(2)}"
}
