// The letters that guests haven't been sent yet. A guest's letters about one session make a thread,
// and go out one at a time, oldest first. Jobs run in any order, so a thread has just one, which is
// for its oldest letter.
import json { Json }
import logging
import system
import server/backend { Tx }
import server/jobs
import server/rules
import server/slots
import ./guest_mail
import ./letters { Letter, Outbox, Unsent }
import ./mail_settings { Mailer }
import ./state { database, State }

data Thread { guest_id: Text, session_id: Text }

Thread is Json { is_saved = true }

data Threads {}

Threads is jobs.Queue {
  name = "outbox"
  Value = Thread
  max_backlog_from_jobs = system.no_limit  // A waiting list may be any length.
}

const give_up_after = 72h

// Only eight mails are sent at once, so an address that the relay hangs at mustn't take them all.
const one_per_guest = slots.Limit { name: "guest mail", max_per_key: 1 }

// Call this in the change that the letters are about, so that a crash can't lose them.
pub fn add(edit unsent: Outbox, edit tx: Tx, letters: [Letter]) {
  for letter in letters {
    add_to_thread(edit unsent, edit tx, Unsent { letter, added_at: tx.now })
  }
}

fn add_to_thread(edit unsent: Outbox, edit tx: Tx, take added: Unsent) {
  thread = Thread { guest_id: added.letter.guest_id, session_id: added.letter.session_id }
  latest = unsent.all().under((thread.guest_id, thread.session_id)).reversed().limit(1).keys()
  number = if latest is [key] { key.2 + 1 } else { 0 }
  unsent.insert((thread.guest_id, thread.session_id, number), added)
  if latest.is_empty() { thread.add_job(edit tx) }
}

fn Thread.add_job(self, edit tx: Tx) { Threads {}.add(edit tx, @session_id, self) }

fn Thread.oldest(self, unsent: Outbox) -> (Text, Text, Int)? {
  unsent.all().under((@guest_id, @session_id)).limit(1).keys().first()
}

// Sends what's queued until the server stops. account_mail logs what's wrong with the settings.
pub fn send_queued() {
  (mailer, site_url) = (mail_settings.mailer(), mail_settings.site_url()) catch _ { return }
  Threads {}.run(
    database,
    :one_peer,
    job => send_oldest(mailer, site_url, job),
    move_on,

    // Giving up a job would strand the rest of its thread, so `send_oldest` gives up the letter.
    options: jobs.Options { give_up: :not_ever },
  )
}

// Fails if the letter should be tried again.
fn send_oldest(mailer: Mailer, site_url: Href, job: jobs.Job<Thread>) {
  oldest =
    oldest_letter(database.state(), job.value) else panic("only a thread with letters has a job")
  if job.earlier_tries > 0 and Clock.now() > oldest.added_at + give_up_after {
    return logging.error("gave up a guest's mail, which couldn't be sent for three days")
  }

  sent = slots.try_run(one_per_guest, job.value.guest_id, () => {
    guest_mail.send(mailer, site_url, oldest.letter)
  }) else fail jobs.again_in(1s)

  match sent {
    none => {}
    some(:give_up(reason, _)) => logging.error("gave up a guest's mail: {reason}")
    some(verdict) => jobs.require_sent(verdict)
  }
}

fn oldest_letter(db: State, thread: Thread) -> Unsent? {
  db.outbox.get(try thread.oldest(db.outbox))
}

// This is saved in the change that ends the thread's job.
fn move_on(edit db: State, edit tx: Tx, thread: Thread, _answer: ()) {
  db.outbox.remove(thread.oldest(db.outbox) else panic("only a thread with letters has a job"))
  if thread.oldest(db.outbox) is not none { thread.add_job(edit tx) }
}

// Earlier versions had a job for each letter, which its session owned.
data LooseLetters {}

LooseLetters is jobs.Queue {
  name = "guest_mail"
  Value = Letter
}

// Call this before serving, so that what an earlier version left unsent goes before anything new.
pub fn adopt_loose_letters() {
  if database.jobs().count(LooseLetters {}) == 0 { return }
  database.change(rules.no_caller(), (edit db, edit tx) => {
    var loose = List<Unsent>()
    for session_id in db.sessions.all().keys() {
      while LooseLetters {}.first_for(tx, session_id) is some(job) {
        LooseLetters {}.cancel(edit tx, job)
        loose.push(Unsent { letter: job.value, added_at: job.added_at })
      }
    }

    for it in loose.sorted_by(it => it.added_at) { add_to_thread(edit db.outbox, edit tx, it) }
  })
}
