// A posted session: when it is, and who manages it.
part of state

// `starts` is the moment at which the venue's clocks show the day and time in `details`.
pub data Session {
  facilitator_id: Text,
  details: Details,
  starts: Moment,
  is_canceled: Bool = false,
}

pub type Phase = open | under_way | ended | canceled

pub fn Session.phase(self, now: Moment) -> Phase {
  claim (result is :open) == (now < @starts and not @is_canceled)
  claim (result is :under_way) == (@starts <= now < @ends() and not @is_canceled)
  claim (result is :ended) == (@ends() <= now and not @is_canceled)

  if @is_canceled { return :canceled }
  if now < @starts { :open } else if now < @ends() { :under_way } else { :ended }
}

pub fn Session.can_reopen(self, now: Moment) -> Bool { @is_canceled and now < @starts }

pub fn Session.ends(self) -> Moment { @starts + 1m * @details.minutes }

pub fn Session.overlaps(self, other: Session) -> Bool {
  not @is_canceled and not other.is_canceled and @starts < other.ends() and other.starts < @ends()
}

// Someone who is no longer a facilitator doesn't manage the sessions that they posted.
pub fn Session.is_managed_by(self, user_id: Str, rank: Int) -> Bool {
  rank >= Role.admin.rank() or (rank >= Role.facilitator.rank() and user_id == @facilitator_id)
}
