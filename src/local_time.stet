// Chile's clocks. The far south keeps summer time all year, and Rapa Nui is two hours behind.
import tzdata
import zone { LocalTime }
import ../share/details { Details }
import ../share/districts { District }

fn zone_name(district: District) -> Str {
  if district is :isla_de_pascua { return "Pacific/Easter" }
  match district.region {
    :aysen => "America/Coyhaique"
    :magallanes => "America/Punta_Arenas"
    else => "America/Santiago"
  }
}

// Returns the moment at which the venue's clocks show the session's day and time.
pub fn start_of(details: Details) -> Moment {
  clocks = tzdata.load(zone_name(details.district)) else panic("tzdata has Chile's zones")
  match clocks.to_moment(LocalTime { date: details.day, time: details.starts_at }) {
    :unique(moment) | :ambiguous(moment, _) | :skipped(_, moment) => moment
  }
}
