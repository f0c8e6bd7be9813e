// The first screen, which lists the sessions that are coming up.
import messages { translate }
import ./layout { Layout }
import ../../src/sessions

view SessionsScreen() at "/" in Layout {
  live listings = await Server.sessions.upcoming()

  <h1>{translate("Upcoming sessions")}</h1>
  if @listings.is_empty() {
    <p class="empty">{translate("No sessions are planned right now.")}</p>
  }
  <ul class="list">
    for listing in @listings { <li>{listing.details.title}</li> }
  </ul>
}
