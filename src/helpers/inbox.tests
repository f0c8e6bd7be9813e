// The mail that guests have been sent since a checkpoint.
import server/scenarios { Checkpoint, OutgoingCall, checkpoint, set_peer, wait }
import ./scenes { full_table_names }

// Runs `meanwhile` with the relay down, and then lets the mail catch up. Returns a checkpoint from
// just before the relay came back.
pub fn after_outage(meanwhile: fn()) -> Checkpoint {
  set_peer("smtp", :down)
  meanwhile()
  since = checkpoint()
  set_peer("smtp", :ok)
  wait(20m)
  since
}

// ## As it is now

pub fn mails_to(since: Checkpoint, name: Str) -> List<OutgoingCall> {
  since.outgoing_calls("MAIL {name}@example.com")
}

pub fn english_subject(mail: OutgoingCall) -> Text {
  mail.header("subject").cut_text(" / ").1 else panic("a subject is in both languages")
}

pub fn subjects(since: Checkpoint, name: Str) -> List<Text> {
  mails_to(since, name).map(it => english_subject(it))
}

// ## After waiting a minute for it

// Returns, for each of these people, the English line of each of their mails.
pub fn news_since(since: Checkpoint, names: [Text] = full_table_names) -> List<Text> {
  wait(1m)
  names.map(name => mails_to(since, name).map(it => Text(it.body.lines()[1])).join(" + "))
}

// Returns the sessions that each of this person's mails names, as in ["Water Pensions"].
pub fn named_in_mail(since: Checkpoint, name: Str) -> List<Text> {
  wait(1m)
  mails_to(since, name).map(mail => {
    mail.body.lines().filter(it => it is "Water" | "Pensions" | "Health" | "Schools").join(" ")
  })
}

pub fn only_mail(since: Checkpoint, name: Str) -> Text {
  wait(1m)
  mails = mails_to(since, name)
  expect mails.size == 1
  mails[0].body.lines().join("\n")
}
