// A resident's own places, and the details that they're counted by.
import messages { translate }
import ../../src/seats
import ../../src/sessions
import ./layout { Layout }
import ./my_details { MyDetails }
import ./session_card { SessionCards }

view MySeatsScreen() at "/my-seats" in Layout {
  live background = await Server.seats.my_background()
  live mine = await Server.sessions.mine()

  // These are in order of their start, so any that's under way comes first.
  live coming = @mine.filter(it => it.phase is :under_way | :open)
  live closed = @mine.filter(it => it.phase is :ended | :canceled).reversed()

  <title>{translate("My seats")}</title>
  <h1>{translate("My seats")}</h1>
  <MyDetails background={@background}/>
  if @coming.is_empty() {
    <div class="empty">
      <p>{translate("You haven't signed up for any upcoming session.")}</p>
      <a class="button" href="/">{translate("Find a session")}</a>
    </div>
  }
  if @coming.any(it => it.phase is :open and it.overlapping_seat is not none) {
    <p class="alert warning">
      {translate(
        "The places marked below overlap a seat of yours, and you can't be at both. Please choose one, and give up the other on its page."
      )}
    </p>
  }
  <SessionCards listings={@coming}/>
  if not @closed.is_empty() {
    <section>
      <h2>{translate("Past or canceled")}</h2>
      <SessionCards listings={@closed}/>
    </section>
  }
}
