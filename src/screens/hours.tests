// The hours that pages and mail give for a session, on the nights when the clocks change.
import calls { Seen }
import test_tabs { css }
import time
import server/scenarios { checkpoint, wait }
import /share/details { Details, Minutes }
import /share/districts { District }
import /share/mix { small_mix }
import ../hosting { Plan, details_on, facilitator }
import ../main { play }
import ../seats { asking_for, resident }

with scenarios, test_tabs

fn held(district: District, day: Str, clock: Str, minutes: Minutes = 120) -> Details {
  starts_at = time.TimeOfDay.parse(clock) else panic("that isn't a time")
  Details { ..details_on(day), district, starts_at, minutes }
}

// Posts a session, reads its hours wherever they're given, and cancels it to get a mail. The pages
// are in Spanish, which has the mail's 24-hour clock.
fn check_hours(details: Details, starts: Str, ends: Str) {
  (fran, ann) = (facilitator("fran"), resident("ann", :from_60, :maipu))
  id = fran.send(Server.hosting.post(Plan { details, mix: small_mix }))
  expect ann.send(asking_for(id))
  on_page = "{on_a_page(starts)} – {on_a_page(ends)}"
  for (reader, address) in [(copy ann, "/sessions/{id}"), (copy fran, "/tables/{id}")] {
    expect reader.open_tab("{address}?lang=es").texts(css(".facts li"))[1] == on_page
  }

  for address in ["/", "/my-seats"] {
    card = ann.open_tab("{address}?lang=es").texts(css(".session-card .fact"))
    expect card[0].ends_with(" · {on_a_page(starts)}")
  }

  expect "{fran.send(Server.hosting.saved_plan(id)).details.starts_at}".starts_with(starts)

  since = checkpoint()
  fran.send(Server.hosting.cancel(id, Seen.of(details)))
  wait(1m)
  mails = since.outgoing_calls("MAIL ann@example.com")
  expect mails[0].body.lines()[4].ends_with(", {starts} – {ends}")
}

fn on_a_page(clock: Str) -> Text { clock.strip_prefix("0") else clock }

test "on the night that the clocks go forward, each venue's session ends by its own clocks" {
  (district, starts, ends) = each(
    (District.maipu, "23:00", "02:00"),
    (District.punta_arenas, "23:00", "01:00"),
    (District.isla_de_pascua, "20:30", "23:30"),
  )
  play(() => check_hours(held(district, "2030-09-07", starts), starts, ends))
}

test "two hours from 22:30 end at 23:30 on the night that the clocks go back" {
  play(() => check_hours(held(:maipu, "2030-04-06", "22:30"), "22:30", "23:30"))
}

test "a start that happens twice means the first" {
  play(() => check_hours(held(:maipu, "2030-04-06", "23:30"), "23:30", "00:30"))
}

test "a start that the clocks skip is shown an hour later" {
  play(() => check_hours(held(:maipu, "2030-09-08", "00:30"), "01:30", "03:30"))
}
