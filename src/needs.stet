// Which groups a table still lacks. Only facilitators are shown this.
import ../share/background { AgeGroup }
import ../share/districts { District }
import ../share/mix { Minimum }
import ./seating { Seating, backgrounds }

// How a table is doing against one of its minimums.
pub data Progress<G> { key group: G, minimum: Int, seated: Int, missing: Int }

// `kept_seats` is how many of the empty seats are needed to meet the minimums.
pub data Needs {
  ages: List<Progress<AgeGroup>>,
  districts: List<Progress<District>>,
  age_shortfall: Int,
  district_shortfall: Int,
  kept_seats: Int,
}

pub fn Needs.new(seating: Seating) -> Needs {
  (mix, people) = (seating.mix, backgrounds(seating.seated))
  Needs {
    ages: progress(mix.ages, people.map(person => person.age)),
    districts: progress(mix.districts, people.map(person => person.district)),
    age_shortfall: mix.age_shortfall(people),
    district_shortfall: mix.district_shortfall(people),
    kept_seats: mix.kept_seats(people),
  }
}

fn progress<G: Equal + Copy + Owned>(minimums: [Minimum<G>], present: [G]) -> List<Progress<G>> {
  minimums.filter(minimum => minimum.count > 0).map(minimum => Progress {
    group: minimum.group,
    minimum: minimum.count,
    seated: present.count(group => group == minimum.group),
    missing: minimum.missing(present),
  })
}
