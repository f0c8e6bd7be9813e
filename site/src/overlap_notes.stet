// The reader's other places at the same time as a session.
import locale
import messages { translate }
import ../../src/access { Standing }
import ../../src/sessions { Overlap, Overlaps }

pub view OverlapNotes(standing: Standing, overlaps: Overlaps) {
  if not overlaps.seats.is_empty() {
    <div class="alert warning note held-seats">
      <p>{translate("You have a seat at the same time at:")}</p>
      <OverlapList overlaps={overlaps.seats}/>
      if overlaps.seats.any(it => it.has_begun) {
        <p>{translate("Nobody can leave or move out of a session that has begun.")}</p>
      } else if standing is :seated | :waiting(_) {
        <p>{translate("You can't be at both, so please choose one and give up the other.")}</p>
      }
      if standing is :waiting(_) {
        <p>
          {translate(
            "If your turn comes here first, you'll keep that seat and leave this waiting list."
          )}
        </p>
      }
    </div>
  } else if standing is not :seated and not overlaps.lines.is_empty() {
    <div class="alert note other-lines">
      <p>{translate("If you get a seat here, you'll leave the waiting list at:")}</p>
      <OverlapList overlaps={overlaps.lines}/>
    </div>
  }
}

// Topics can repeat, so each has its hours and address too.
pub view OverlapList(overlaps: [Overlap]) {
  <ul class="plain-list overlaps">
    for overlap in overlaps {
      hours = overlap.hours
      <li>
        <a href="/sessions/{overlap.id}">{overlap.title}</a>
        <small>
          "{locale.date(overlap.day)} · {locale.time(hours.starts_at)} – {locale.time(hours.ends_at)}"
        </small>
        <small>{overlap.address}</small>
      </li>
    }
  </ul>
}
