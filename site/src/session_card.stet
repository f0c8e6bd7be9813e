// A session in a list, and the parts of it that other screens show too.
import icons { Icon }
import locale
import messages { translate }
import ../../src/sessions { Listing }
import ./status { status_of }
import ./table_drawing { TableDrawing }
import ./words { say }

pub view SessionCards(listings: [Listing]) {
  <ul class="plain-list cards">
    for listing in listings { <SessionCard listing={listing}/> }
  </ul>
}

view SessionCard(listing: Listing) {
  live details = listing.details

  <li class="card session-card">
    <div class="words">
      <h3><a href="/sessions/{listing.id}">{@details.title}</a></h3>
      <p class="fact"><Icon name={icons.calendar_days}/>{short_when(listing)}</p>
      <p class="fact"><Icon name={icons.map_pin}/>{@details.address()}</p>
      <UnderWayBadge listing={listing}/>
      <StandingBadge listing={listing}/>
      if listing.phase is :open and listing.overlapping_seat is some(title) {
        <p class="overlap"><Icon name={icons.triangle_alert}/>{say(:overlaps_seat(title))}</p>
      }
      <WhyWaiting listing={listing}/>
    </div>
    <TableDrawing availability={listing.availability} has_own_seat={listing.standing is :seated}/>
  </li>
}

pub view UnderWayBadge(listing: Listing) {
  if listing.phase is :under_way {
    <span class="badge primary">{translate("Under way")}</span>
  }
}

view StandingBadge(listing: Listing) {
  match status_of(listing) {
    :canceled => <span class="badge danger">{translate("Canceled")}</span>
    :ended(true) => <span class="badge">{translate("You had a seat")}</span>
    :ended(false) => <span class="badge">{translate("Closed")}</span>
    :under_way(false) => <span class="badge">{translate("Sign-ups have closed")}</span>
    :under_way(true) | :seated => <span class="badge success">{translate("You have a seat")}</span>
    :waiting(position) => <span class="badge warning">{say(:in_line(position))}</span>
    :overlapping => <span class="badge">{translate("Overlaps a seat of yours")}</span>
    :full => <span class="badge">{translate("Full, with a waiting list")}</span>
    :has_room => <span class="badge primary">{translate("There's a seat for you")}</span>
    :seats_kept => <span class="badge">{translate("Seats kept for other groups")}</span>
    :taking_sign_ups => <span class="badge">{translate("Taking sign-ups")}</span>
  }
}

// Nobody waits for a seat that they could take, so any that they see empty is being kept.
pub view WhyWaiting(listing: Listing) {
  live empty_seats = listing.availability.mix.seats - listing.availability.seated

  if status_of(listing) is :waiting(_) and @empty_seats > 0 {
    <p class="why-waiting">{say(:kept_for_mix(@empty_seats))}</p>
  }
}

pub fn short_when(listing: Listing) -> Text {
  day = listing.details.day
  "{locale.date(day, :short_weekday)}, {locale.date(day)} · {locale.time(listing.hours.starts_at)}"
}
