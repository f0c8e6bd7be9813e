// The mail that guests are sent.
import server/scenarios { Checkpoint, OutgoingCall, checkpoint, set_peer, wait }

// Returns the English line of each mail that Ann, Bo, Cy and Dee have been sent.
pub fn news_since(since: Checkpoint) -> List<Text> {
  wait(1m)
  ["ann", "bo", "cy", "dee"].map(name => {
    since.outgoing_calls("MAIL {name}@example.com").map(it => Text(it.body.lines()[1])).join(" + ")
  })
}

// Returns the sessions that each of this person's mails names, as in ["Water Pensions"].
pub fn named_in_mail(since: Checkpoint, name: Str) -> List<Text> {
  wait(1m)
  since.outgoing_calls("MAIL {name}@example.com").map(mail => {
    mail.body.lines().filter(it => it is "Water" | "Pensions" | "Health" | "Schools").join(" ")
  })
}
