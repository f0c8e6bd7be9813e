// Which groups a table still lacks. Only facilitators are shown this.
import ../share/background { AgeGroup, Background }
import ../share/districts { District }
import ../share/mix { Minimum, newcomer_never_adds_to_shortfall }
import ./seating { Seating, backgrounds }

// How a table is doing against one of its minimums. Only those who manage it are told `seated`,
// since that can go past the minimum.
pub data Progress<G> { key group: G, minimum: Int, seated: Int?, missing: Int }

// `kept_seats` is how many of the empty seats are needed to meet the minimums.
pub data Needs {
  ages: List<Progress<AgeGroup>>,
  districts: List<Progress<District>>,
  age_shortfall: Int,
  district_shortfall: Int,
  kept_seats: Int,
}

// This counts heads afresh, so it shares no arithmetic with the code.
pub spec fn Needs.is_true_of(self, seating: Seating, with_head_counts: Bool) -> Bool {
  reports(
    @ages,
    seating.mix.ages,
    seating.seated.map(guest => guest.background.age),
    with_head_counts,
  )
    and reports(
      @districts,
      seating.mix.districts,
      seating.seated.map(guest => guest.background.district),
      with_head_counts,
    )
    and @age_shortfall == @ages.sum(row => row.missing)
    and @district_shortfall == @districts.sum(row => row.missing)
    and @kept_seats == max(@age_shortfall, @district_shortfall)
}

// There's one row for each group that was promised anyone, in the mix's order.
spec fn reports<G: Equal>(
  rows: [Progress<G>],
  minimums: [Minimum<G>],
  present: [G],
  with_head_counts: Bool,
) -> Bool {
  promised = minimums.filter(minimum => minimum.count > 0)
  rows.size == promised.size and every i, row in rows {
    heads = present.count(group => group == row.group)
    row.group == promised[i].group
      and row.minimum == promised[i].count
      and row.seated == (if with_head_counts { some(heads) } else { none })
      and row.missing == max(0, row.minimum - heads)
  }
}

pub fn Needs.new(seating: Seating, with_head_counts: Bool) -> Needs {
  claim result.is_true_of(seating, with_head_counts)

  // A facilitator is never told to find more people than there are seats for, nor that a seat is
  // open to anyone when someone would be turned away from it.
  spec empty_seats = seating.mix.seats - seating.seated.size
  claim 0 <= result.kept_seats <= empty_seats
  claim every newcomer: Background {
    result.kept_seats == empty_seats or seating.has_room_for(newcomer)
  }

  (mix, people) = (seating.mix, backgrounds(seating.seated))
  prove every newcomer: Background {
    mix.kept_seats(people + [newcomer]) <= mix.kept_seats(people)
  } by {
    newcomer_never_adds_to_shortfall(mix, people, newcomer)
  }

  Needs {
    ages: progress(mix.ages, people.map(person => person.age), with_head_counts),
    districts: progress(mix.districts, people.map(person => person.district), with_head_counts),
    age_shortfall: mix.age_shortfall(people),
    district_shortfall: mix.district_shortfall(people),
    kept_seats: mix.kept_seats(people),
  }
}

fn progress<G: Equal + Copy + Owned>(
  minimums: [Minimum<G>],
  present: [G],
  with_head_counts: Bool,
) -> List<Progress<G>> {
  minimums.filter(minimum => minimum.count > 0).map(minimum => Progress {
    group: minimum.group,
    minimum: minimum.count,
    seated: if with_head_counts { present.count(group => group == minimum.group) } else { none },
    missing: minimum.missing(present),
  })
}

// Whether two tables have the same mix, and each of its minimums lacks as many at both.
pub spec fn lack_the_same(one: Seating, other: Seating) -> Bool {
  (here, there) = (backgrounds(one.seated), backgrounds(other.seated))
  identical(one.mix, other.mix)
    and miss_the_same(one.mix.ages, here.map(it => it.age), there.map(it => it.age))
    and miss_the_same(one.mix.districts, here.map(it => it.district), there.map(it => it.district))
}

spec fn miss_the_same<G: Equal>(minimums: [Minimum<G>], here: [G], there: [G]) -> Bool {
  every minimum in minimums { minimum.missing(here) == minimum.missing(there) }
}

pub proof fn same_lacks_give_same_needs(one: Seating, other: Seating) {
  claim if lack_the_same(one, other) { identical(Needs(one, false), Needs(other, false)) }

  if lack_the_same(one, other) {
    (here, there) = (Needs(one, false), Needs(other, false))
    prove identical(here.ages, there.ages)
    prove identical(here.districts, there.districts)
  }
}
