// The first screen, which lists the sessions that are coming up.
import messages { translate }
import text_search
import ../../share/districts { Region }
import ../../src/account
import ../../src/seats
import ../../src/sessions
import ../../src/sessions { Listing }
import ./layout { Layout }
import ./my_details { MyDetails }
import ./session_card { SessionCards }
import ./status { status_of }
import ./welcome { Welcome }

view SessionsScreen(
  edit search: Text = "",
  edit region: Region? = none,
  edit for_me: Bool = false,
) at "/" in Layout {
  live me = await Server.account.me()
  live listings = await Server.sessions.upcoming()
  live background = await Server.seats.my_background()
  live knows_me = @background is not none
  live shown = @listings.filter(it => matches(it, @search, @region, @for_me and @knows_me))

  if @me is none {
    <Welcome/>
    <h2>{translate("Upcoming sessions")}</h2>
  } else {
    <h1>{translate("Upcoming sessions")}</h1>
    <MyDetails background={@background}/>
  }
  if @listings.is_empty() {
    <p class="empty">{translate("No sessions are planned right now.")}</p>
  } else {
    <div class="row filters">
      <input
        type="search"
        aria-label={translate("Search")}
        placeholder={translate("Search by topic, place or district")}
        value={edit @search}
      />
      <select aria-label={translate("Region")} value={edit @region}>
        <option value="">{translate("All regions")}</option>
        for choice in Region.all { <option value={choice.name}>{choice.label}</option> }
      </select>
      if @knows_me {
        <label>
          <input type="checkbox" role="switch" checked={edit @for_me}/>
          {translate("Only with a seat for me")}
        </label>
      }
    </div>
    if @shown.is_empty() {
      <p class="empty">{translate("No session matches. Try a wider search.")}</p>
    }
    <SessionCards listings={@shown}/>
  }
}

fn matches(listing: Listing, search: Str, region: Region?, only_for_me: Bool) -> Bool {
  details = listing.details
  text = "{details.title} {details.address()}"
  search.words().list().all(word => text_search.contains(text, word))
    and (region is none or region == details.district.region)
    and (not only_for_me or status_of(listing) is :seated | :has_room)
}
