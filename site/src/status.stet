// The one thing that a session's card and its page lead with, about where the reader stands.
import ../../src/sessions { Listing }

pub type Status =
  | canceled
  | ended(had_seat: Bool)
  | under_way(has_seat: Bool)
  | seated
  | waiting(position: Int)
  | overlapping
  | full
  | has_room
  | seats_kept
  | taking_sign_ups

// Several of these can be true at once, so the order of the tests matters.
pub fn status_of(listing: Listing) -> Status {
  standing = listing.standing

  // Once a session isn't open, nobody can ask or move up, so only a seat is worth telling of.
  match listing.phase {
    :canceled => return :canceled
    :ended => return :ended(standing is :seated)
    :under_way => return :under_way(standing is :seated)
    :open => {}
  }

  // A place stays theirs even if it has come to overlap a seat, which is then noted beside it.
  if standing is :seated { return :seated }
  if standing is :waiting(position) { return :waiting(position) }

  // An overlapping seat keeps them out of the line too, so they mustn't be invited to wait.
  if listing.overlapping_seat is not none { return :overlapping }

  // A full table keeps no seat for any group, and is full whatever the reader's details are.
  if listing.availability.seated == listing.availability.mix.seats { return :full }
  match standing {
    :would_be_seated => :has_room
    :would_wait => :seats_kept
    else => :taking_sign_ups
  }
}
