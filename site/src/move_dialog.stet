// Asks someone to confirm a move, and names all that it would cost them.
import calls { Seen }
import messages { translate }
import widgets/dialog
import widgets/toasts
import ../../share/details { Details }
import ../../src/seats
import ../../src/sessions { Overlap }
import ./overlap_notes { OverlapList }
import ./words { say }

// The session and the reader's seats, as they were when the move was offered. These stay as they
// were shown, so that the server can refuse the move and say why if they've changed.
pub data Offer { id: Text, details: Details, seats: List<Overlap> }

pub view MoveDialog(offer: Offer, lines: [Overlap], on.close) {
  fn confirm() {
    // allow(unchecked-edit): an offer is a copy, which no refresh changes.
    await Server.seats.move_here(offer.id, Seen.of(offer.details), Seen.of(offer.seats))
    toasts.show(translate("The seat is yours."), kind: :success)
    await on.close()
  }

  <dialog.AlertDialog aria-label={translate("Move here")} on.close={on.close()}>
    <h2>{say(:confirm_move(offer.details.title))}</h2>
    <form on.submit={await confirm()}>
      <div class="given-up seats">
        <p>{translate("You'll give up your seat at:")}</p>
        <OverlapList overlaps={offer.seats}/>
      </div>
      if not lines.is_empty() {
        <div class="given-up lines">
          <p>{translate("You'll leave the waiting list at:")}</p>
          <OverlapList overlaps={lines}/>
        </div>
      }
      <p class="muted">
        {translate(
          "What you give up may go to someone else at once. If this table can't seat you, nothing changes."
        )}
      </p>
      <footer>
        <button type="button" autofocus on.click={on.close()}>
          {translate("Stay where I am")}
        </button>
        <button class="primary">{translate("Yes, move")}</button>
      </footer>
    </form>
  </dialog.AlertDialog>
}
