// The hours that pages and mail give for a session, on the nights when the clocks change.
import test_tabs { css }
import time
import zone
import server/scenarios { checkpoint, wait }
import /share/details { Details, Minutes }
import /share/districts { District }
import /share/mix { small_mix }
import ../helpers/actions { asking_for, canceling, post }
import ../helpers/inbox { mails_to }
import ../helpers/plans { plan_for }
import ../helpers/users { facilitator, resident }
import ../hosting { Plan }
import ../local_time
import ../main { play }

with scenarios, test_tabs

fn held(district: District, day: Str, clock: Str, minutes: Minutes = 120) -> Details {
  plan_for("Water", at: clock, day: day, minutes: minutes, district: district).details
}

// Posts a session, reads its hours on a guest's pages, and cancels it to get a mail. The pages
// are in Spanish, which has the mail's 24-hour clock.
fn check_hours(details: Details, starts: Str, ends: Str) {
  (fran, ann) = (facilitator("fran"), resident("ann", :from_60, :maipu))
  id = post(fran, Plan { details, mix: small_mix })
  expect ann.send(asking_for(id))
  facts = ann.open_tab("/sessions/{id}?lang=es").texts(css(".facts li"))
  expect facts[1] == "{on_a_page(starts)} – {on_a_page(ends)}"
  for address in ["/", "/my-seats"] {
    card = ann.open_tab("{address}?lang=es").texts(css(".session-card .fact"))
    expect card[0].ends_with(" · {on_a_page(starts)}")
  }

  expect "{fran.send(Server.hosting.saved_plan(id)).details.starts_at}".starts_with(starts)

  since = checkpoint()
  fran.send(canceling(id))
  wait(1m)
  mails = mails_to(since, "ann")
  expect mails[0].body.lines()[4].ends_with(", {starts} – {ends}")
}

fn on_a_page(clock: Str) -> Text { clock.strip_prefix("0") else clock }

test "on the night that the clocks go forward, each venue's session ends by its own clocks" {
  (district, starts, ends) = each(
    (District.maipu, "23:00", "02:00"),
    (District.punta_arenas, "23:00", "01:00"),
    (District.isla_de_pascua, "20:30", "23:30"),
  )
  play(() => check_hours(held(district, "2030-09-07", starts), starts, ends))
}

test "two hours from 22:30 end at 23:30 on the night that the clocks go back" {
  play(() => check_hours(held(:maipu, "2030-04-06", "22:30"), "22:30", "23:30"))
}

test "a start that happens twice means the first" {
  play(() => check_hours(held(:maipu, "2030-04-06", "23:30"), "23:30", "00:30"))
}

test "a start that the clocks skip is shown an hour later" {
  play(() => check_hours(held(:maipu, "2030-09-08", "00:30"), "01:30", "03:30"))
}

test "saving the form of a session whose start was skipped isn't a change of time" {
  play(() => {
    (fran, details) = (facilitator("fran"), held(:maipu, "2030-09-08", "00:30"))
    id = post(fran, Plan { details, mix: small_mix })
    expect resident("ann", :from_60, :maipu).send(asking_for(id))
    (tab, since) = (fran.open_tab("/tables/{id}/edit"), checkpoint())
    expect tab.value("Local time") == "01:30"
    tab.type("Topic", "Rivers")
    tab.click("Save")
    wait(1m)
    expect tab.title() == "Rivers" and mails_to(since, "ann").is_empty()
  })
}

test "the facilitators' page of a table has the same hours" {
  play(() => {
    plan = Plan { details: held(:maipu, "2030-09-07", "23:00"), mix: small_mix }
    id = post(facilitator("fran"), plan)
    tab = facilitator("gabi").open_tab("/tables/{id}")
    expect tab.texts(css(".facts li"))[1] == "11:00 PM – 2:00 AM"
  })
}

// ## Any venue, at any time of those nights

// Chile's clocks in 2030, written out by hand so that they share nothing with the server's.
fn clocks_at(district: District, moment: Moment) -> Moment {
  (some(autumn), some(spring)) =
    (time.parse("2030-04-07T03:00:00Z"), time.parse("2030-09-08T04:00:00Z")) else never
  in_summer = if district is :isla_de_pascua { moment - 5h } else { moment - 3h }
  is_winter = autumn <= moment < spring and district.region is not :aysen | :magallanes
  if is_winter { in_summer - 1h } else { in_summer }
}

// Watches the venue's clocks until they first show `posted`. Returns none if they skip it.
fn first_showing(district: District, posted: Moment) -> Moment? {
  for hours in 0..12 {
    if clocks_at(district, posted + 1h * hours) == posted { return posted + 1h * hours }
  }

  none
}

fn hour_of(shown: Moment) -> Text { zone.format("%H:%M", shown) }

const venues: List<District> = [:maipu, :isla_de_pascua, :juan_fernandez, :coyhaique, :punta_arenas]

type Venue = Int where 0 <= it < 5
type QuarterHours = Int where 0 <= it <= 24

// Returns a session, and the hours at which it really starts and ends.
fn on_the_night(
  district: District,
  is_spring: Bool,
  after_eight: Int,
  minutes: Minutes,
) -> (Details, Text, Text) {
  eight =
    time.parse(if is_spring { "2030-09-07T20:00:00Z" } else { "2030-04-06T20:00:00Z" }) else never
  posted = eight + 15m * after_eight
  starts = first_showing(district, posted) else first_showing(district, posted + 1h) else never
  (
    held(district, "{time.date(posted)}", hour_of(posted), minutes: minutes),
    hour_of(clocks_at(district, starts)),
    hour_of(clocks_at(district, starts + 1m * minutes)),
  )
}

test "pages and mail give the hours that the venue's clocks show" (
  venue: Venue,
  is_spring: Bool,
  after_eight: QuarterHours,
  minutes: Minutes,
) {
  set_time_limit(5m)
  (details, starts, ends) = on_the_night(venues[venue], is_spring, after_eight, minutes)
  play(() => check_hours(details, starts, ends))
}

// A scene is too slow to try them all.
test "the server's hours are right for each quarter of an hour on those nights" {
  (district, is_spring) = (venues[each(0..5)], each(true, false))
  for after_eight in 0..=24 {
    for minutes in 15..=480 by 15 {
      (details, starts, ends) = on_the_night(district, is_spring, after_eight, minutes)
      hours = local_time.hours_of(details)
      expect "{hours.starts_at}".starts_with(starts) and "{hours.ends_at}".starts_with(ends)
    }
  }
}
