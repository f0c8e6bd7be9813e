// Chile's clocks. The far south keeps summer time all year, and Rapa Nui is two hours behind.
import time
import tzdata
import zone { LocalTime, Zone }
import ../share/details { Details }
import ../share/districts { District }

// These are read at build time, since each listing needs one.
const rapa_nui = load("Pacific/Easter")
const aysen = load("America/Coyhaique")
const magallanes = load("America/Punta_Arenas")
const santiago = load("America/Santiago")

fn load(name: Str) -> Zone { tzdata.load(name) else panic("tzdata has Chile's zones") }

fn clocks_in(district: District) -> read Zone {
  if district is :isla_de_pascua { return rapa_nui }
  match district.region {
    :aysen => aysen
    :magallanes => magallanes
    else => santiago
  }
}

// Returns the moment at which the venue's clocks first show the session's day and time. A time
// that they skip counts as an hour later.
pub fn start_of(details: Details) -> Moment {
  match clocks_in(details.district)
      .to_moment(LocalTime { date: details.day, time: details.starts_at }) {
    :unique(moment) | :ambiguous(moment, _) | :skipped(_, moment) => moment
  }
}

// What the venue's clocks show when a session starts and when it ends. Pages and mail give these.
pub data Hours { starts_at: time.TimeOfDay, ends_at: time.TimeOfDay }

// Looking inside the zones would only slow the proofs about listings.
pub spec fn Hours.are_those_of(self, details: Details) -> Bool {
  opaque
  self == hours_of(details)
}

pub fn hours_of(details: Details) -> Hours {
  (clocks, starts) = (clocks_in(details.district), start_of(details))
  Hours {
    starts_at: time_on(clocks, starts),
    ends_at: time_on(clocks, starts + 1m * details.minutes),
  }
}

// `Zone.to_local` stops at the end of the year 9999, which a session can run past.
fn time_on(clocks: Zone, moment: Moment) -> time.TimeOfDay {
  shown = moment + 1s * clocks.offset_at(moment).seconds
  time.TimeOfDay.from_ms_since_midnight(shown.ms().floor_mod(24h.ms()))
}
