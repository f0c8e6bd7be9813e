// The part of a session's screen that says where the reader stands, and lets them ask or leave.
import calls
import messages { translate }
import widgets/dialog
import widgets/toasts
import ../../src/seating { Place }
import ../../src/seats
import ../../src/sessions { Listing, Overlaps }
import ./background_form { BackgroundForm }
import ./move_dialog { MoveDialog, Offer }
import ./overlap_notes { OverlapNotes }
import ./session_card { UnderWayBadge, WhyWaiting }
import ./sign_in { SignInButton }
import ./status { status_of }
import ./table_drawing { TableDrawing }
import ./words { say }

pub view SeatPanel(listing: Listing, is_signed_in: Bool, overlaps: Overlaps, children: view()) {
  // This outlives the button, so that someone who is too late to move is told why.
  var offer: Offer? = none

  live availability = listing.availability
  live may_move = listing.standing is :would_be_seated
    and not overlaps.seats.is_empty()
    and not overlaps.seats.any(it => it.has_begun)

  <aside class="card stack seat-panel">
    <TableDrawing availability={@availability} has_own_seat={listing.standing is :seated}/>
    <p class="muted counts">
      {say(:seats_taken(@availability.seated, @availability.mix.seats))}
      if @availability.waiting > 0 { " · {say(:waiting(@availability.waiting))}" }
    </p>
    <div class="verdict" role="status"><Verdict listing={listing} may_move={@may_move}/></div>
    if listing.phase is :open {
      <OverlapNotes standing={listing.standing} overlaps={overlaps}/>
      if @may_move {
        <button
          class="primary"
          on.click={@offer = Offer {
            id: listing.id,
            details: listing.details,
            seats: overlaps.seats,
          }}
        >
          {translate("Move here")}
        </button>
      } else if is_signed_in {
        <Choice listing={listing}/>
      } else {
        <SignInButton class="primary">{translate("Sign in to ask for a seat")}</SignInButton>
      }
    }
    children()
  </aside>
  if @offer is some(offer) {
    <MoveDialog offer={offer} lines={overlaps.lines} on.close={@offer = none}/>
  }
}

view Verdict(listing: Listing, may_move: Bool) {
  <UnderWayBadge listing={listing}/>
  match status_of(listing) {
    :canceled => <h2 class="danger">{translate("This session has been canceled.")}</h2>
    :under_way(true) => <h2 class="success">{translate("You have a seat")}</h2>
    :ended(true) => <h2>{translate("You had a seat")}</h2>
    :under_way(false) | :ended(false) => <h2>{translate("Sign-ups have closed")}</h2>
    :seated => {
      <h2 class="success">{translate("You have a seat")}</h2>
      <p>{translate("If you can't come, please give it up so that someone else can.")}</p>
    }
    :waiting(position) => {
      <h2>{say(:in_line(position))}</h2>
      <WhyWaiting listing={listing}/>
      <p>
        {translate(
          "A seat that opens goes to the first person in line who keeps the promised mix within reach. We'll email you if that's you."
        )}
      </p>
      <p>{translate("Whenever you get a seat, you leave every waiting list that overlaps it.")}</p>
    }
    :overlapping => {
      <h2>{translate("Overlaps a seat of yours")}</h2>
      if may_move {
        <p>
          {translate("This table can seat you, if you give up what you have at the same time.")}
        </p>
      } else if listing.standing is :would_wait {
        <p>
          {translate(
            "This table has no seat for you now, and you can't wait for one while you have another at the same time."
          )}
        </p>
      }
    }
    :full => {
      <h2>{translate("This table is full")}</h2>
      <p>{translate("You can wait for a seat to open.")}</p>
    }
    :has_room => <h2>{translate("There's a seat for you")}</h2>
    :seats_kept => {
      <h2>{translate("Seats kept for other groups")}</h2>
      <p>
        {translate(
          "The empty seats are all needed to reach the promised mix. You can wait for one to open."
        )}
      </p>
    }
    :taking_sign_ups => <h2>{translate("Would you like a seat?")}</h2>
  }
}

view Choice(listing: Listing) {
  live decision = calls.deciding_on(listing.details)

  fn ask() {
    if await Server.seats.ask(listing.id, @decision.seen) {
      toasts.show(translate("The seat is yours."), kind: :success)
    } else {
      toasts.show(translate("There's no seat for you right now, so you're on the waiting list."))
    }
  }

  match listing.standing {
    :unknown => <BackgroundForm
      button={translate("Ask for a seat")}
      on.save={
        await Server.seats.set_background(value)
        await ask()
      }
    />
    :would_be_seated | :would_wait if status_of(listing) is :overlapping => {}
    :would_be_seated => <button class="primary" on.click={await ask()}>
      {translate("Ask for a seat")}
    </button>
    :would_wait => <button class="primary" on.click={await ask()}>
      {translate("Join the waiting list")}
    </button>
    :seated => <LeaveButton id={listing.id} place={:seat} label={translate("Give up my seat")}/>
    :waiting(_) => <LeaveButton
      id={listing.id}
      place={:line}
      label={translate("Leave the waiting list")}
    />
  }
}

view LeaveButton(id: Text, place: Place, label: Text) {
  live decision = calls.deciding_on(place)

  fn leave() {
    is_sure = await dialog.confirm(
      translate("Give up your place?"),
      detail: translate("It may go to someone else at once, and you may not get it back."),
      accept: translate("Give it up"),
      decline: translate("Keep it"),
      is_destructive: true,
    )
    if is_sure { await Server.seats.leave(id, @decision.seen) }
  }

  <button on.click={await leave()}>{label}</button>
}
