// One table, as a facilitator sees it.
import calls
import icons { Icon }
import messages { translate }
import widgets/dialog
import ../../src/hosting
import ../../src/sessions { Listing }
import ../../src/tables
import ../../src/tables { Table }
import ./guest_lists { GuestLists }
import ./layout { Layout }
import ./needs_chart { NeedsChart }
import ./session_screen { Facts }
import ./table_drawing { TableDrawing }

view TableScreen(id: Text) at "/tables/{id}" in Layout {
  live table = await Server.tables.one(id)
  live listing = @table.listing

  <title>{@listing.details.title}</title>
  <div class="summary">
    <div class="stack">
      <h1>{@listing.details.title}</h1>
      <Facts listing={@listing}/>
      <Actions listing={@listing} may_reopen={@table.may_reopen}/>
    </div>
    <SeatCounts table={@table}/>
  </div>
  match @listing.phase {
    :canceled => <p class="alert danger">{translate("This session has been canceled.")}</p>
    :under_way | :ended => <p class="alert">{translate("This session has already started.")}</p>
    :open => {}
  }
  <section>
    <h2>{translate("Who the table still lacks")}</h2>
    <NeedsChart needs={@table.needs}/>
  </section>
  if @listing.may_manage { <GuestLists id={id} is_open={@listing.phase is :open}/> }
}

view SeatCounts(table: Table) {
  live availability = table.listing.availability
  live kept = table.needs.kept_seats

  <div class="card seat-counts">
    <TableDrawing availability={@availability} kept={@kept}/>
    <dl class="legend">
      <div class="taken"><dt>{translate("Taken")}</dt><dd>{@availability.seated}</dd></div>
      <div class="held"><dt>{translate("Kept for the mix")}</dt><dd>{@kept}</dd></div>
      <div class="free">
        <dt>{translate("Open to anyone")}</dt>
        <dd>{@availability.mix.seats - @availability.seated - @kept}</dd>
      </div>
      <div><dt>{translate("Waiting")}</dt><dd>{@availability.waiting}</dd></div>
    </dl>
  </div>
}

view Actions(listing: Listing, may_reopen: Bool) {
  live decision = calls.deciding_on(listing.details)

  fn cancel() {
    is_sure = await dialog.confirm(
      translate("Cancel this session?"),
      detail: translate("We'll email everyone who has signed up."),
      accept: translate("Yes, cancel it"),
      decline: translate("Keep the session"),
      is_destructive: true,
    )
    if is_sure { await Server.hosting.cancel(listing.id, @decision.seen) }
  }

  fn reopen() {
    is_sure = await dialog.confirm(
      translate("Reopen this session?"),
      detail: translate(
        "We'll email everyone who had signed up, and they needn't ask again. Anyone who can no longer be given their seat, such as someone who has another at the same time, is taken off the list."
      ),
      accept: translate("Yes, reopen it"),
      decline: translate("Leave it canceled"),
    )
    if is_sure { await Server.hosting.reopen(listing.id, @decision.seen) }
  }

  <div class="row actions">
    if may_reopen {
      <button on.click={await reopen()}>
        <Icon name={icons.rotate_ccw}/>{translate("Reopen session")}
      </button>
    }
    if listing.may_manage and listing.phase is :open {
      <a class="button" href="/tables/{listing.id}/edit">
        <Icon name={icons.pencil}/>{translate("Edit")}
      </a>
    }
    <a class="button ghost" href="/sessions/{listing.id}">
      <Icon name={icons.eye}/>{translate("Public page")}
    </a>
    <button class="ghost" on.click={Window.print()}>
      <Icon name={icons.printer}/>{translate("Print")}
    </button>
    if listing.may_manage and listing.phase is :open {
      <button class="ghost" on.click={await cancel()}>
        <Icon name={icons.ban}/>{translate("Cancel session")}
      </button>
    }
  </div>
}
