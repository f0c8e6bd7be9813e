// One session, as a visitor or a resident sees it.
import icons { Icon }
import locale
import messages { translate }
import ../../share/mix { Mix }
import ../../src/account
import ../../src/sessions
import ../../src/sessions { Listing }
import ./layout { Layout }
import ./seat_panel { SeatPanel }
import ./session_card { SessionCards }
import ./words { say }

view SessionScreen(id: Text) at "/sessions/{id}" in Layout {
  live me = await Server.account.me()
  live listing = await Server.sessions.one(id)
  live overlaps = await Server.sessions.overlaps(id)
  live alternatives = await Server.sessions.alternatives()
  live is_shut_out = @listing.phase is :canceled or @listing.standing is :would_wait | :waiting(_)
  live needs_another = @is_shut_out and @listing.standing is not :unknown

  <title>{@listing.details.title}</title>
  <div class="session">
    <div class="stack">
      <h1>{@listing.details.title}</h1>
      <Facts listing={@listing}/>
      if @listing.may_manage {
        <p><a class="button" href="/tables/{id}">{translate("Manage this table")}</a></p>
      }
    </div>
    <SeatPanel listing={@listing} is_signed_in={@me is not none} overlaps={@overlaps}>
      if @needs_another and not @alternatives.is_empty() {
        <a href="#alternatives">{translate("See sessions with a seat for you")}</a>
      }
    </SeatPanel>
    <div class="stack">
      <p class="description">{@listing.details.description}</p>
      <PromisedMix mix={@listing.availability.mix}/>
    </div>
  </div>
  if @needs_another {
    <section id="alternatives">
      <h2>{translate("Sessions with a seat for you")}</h2>
      if @alternatives.is_empty() {
        <p class="empty">
          {translate(
            "No other session can take you right now. New ones appear here as they're posted."
          )}
        </p>
      }
      <SessionCards listings={@alternatives}/>
    </section>
  }
}

pub view Facts(listing: Listing) {
  live hours = listing.hours

  <ul class="plain-list facts">
    <li><Icon name={icons.calendar_days}/>{locale.date(listing.details.day, :full)}</li>
    <li>
      <Icon name={icons.clock}/>"{locale.time(@hours.starts_at)} – {locale.time(@hours.ends_at)}"
    </li>
    <li><Icon name={icons.map_pin}/>{listing.details.address()}</li>
    <li><Icon name={icons.user}/>{say(:facilitated_by(listing.facilitator))}</li>
  </ul>
}

view PromisedMix(mix: Mix) {
  live ages = mix.ages.filter(it => it.count > 0)
  live districts = mix.districts.filter(it => it.count > 0)

  <h2>{translate("The promised mix")}</h2>
  if @ages.is_empty() and @districts.is_empty() {
    <p>{translate("This table has no minimums, so its seats go to whoever asks first.")}</p>
  } else {
    <p>{translate("We keep just enough seats open for this table to have at least:")}</p>
    <ul class="plain-list promises">
      for minimum in @ages {
        <li><b>{minimum.count}</b>" {say(:aged(minimum.group.label))}"</li>
      }
    </ul>
    <ul class="plain-list promises">
      for minimum in @districts {
        <li><b>{minimum.count}</b>" {say(:from(minimum.group.label))}"</li>
      }
    </ul>
  }
}
