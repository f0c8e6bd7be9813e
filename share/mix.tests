// Four seats, with at least two people of 60 or over, one of 18 to 29, and two from Maipú.
pub const small_mix = Mix {
  seats: 4,
  ages: [Minimum { group: :from_18, count: 1 }, Minimum { group: :from_60, count: 2 }],
  districts: [Minimum { group: :maipu, count: 2 }],
}

pub fn person(age: AgeGroup, district: District) -> Background { Background { age, district } }

test "an empty table keeps the larger of its two totals, and not their sum" {
  expect small_mix.age_shortfall([]) == 3 and small_mix.district_shortfall([]) == 2
  expect small_mix.kept_seats([]) == 3 and small_mix.is_reachable([])
}

test "one person counts toward an age group and a district at once" {
  people = [person(:from_60, :maipu)]
  expect small_mix.age_shortfall(people) == 2 and small_mix.district_shortfall(people) == 1
}

test "a group that's over its minimum doesn't make up for another" {
  people = List.filled(3, person(:from_18, :maipu))
  expect small_mix.age_shortfall(people) == 2 and not small_mix.is_reachable(people)
}

test "either shortfall alone puts the mix out of reach" {
  expect not small_mix.is_reachable(List.filled(2, person(:from_30, :maipu)))
  right_ages = [person(:from_18, :nunoa), person(:from_60, :nunoa), person(:from_60, :nunoa)]
  expect small_mix.is_reachable(right_ages[..2]) and not small_mix.is_reachable(right_ages)
}

// Few districts, so that generated people and minimums often share one.
pub type Near = District where it is :maipu | :nunoa | :renca
pub data Neighbor { age: AgeGroup, district: Near }
pub type Few = Int where 0 <= it <= 2
pub data SmallMix { seats: Int, ages: [Few; 3], districts: [Few; 2] } where 2 <= seats <= 5

pub fn SmallMix.mix(self) -> Mix {
  Mix {
    seats: @seats,
    ages: List.filled_by(3, i => Minimum { group: AgeGroup.all[i], count: @ages[i] }),
    districts: [
      Minimum { group: :maipu, count: @districts[0] },
      Minimum { group: :nunoa, count: @districts[1] },
    ],
  }
}

// The brief's own words, with no shortfalls: tries each way to fill the seats that are left. Only
// newcomers from groups that have a minimum are tried, since anyone else would help no more.
pub fn can_be_filled(mix: Mix, people: [Background], first_kind: Int = 0) -> Bool {
  if people.size > mix.seats { return false }
  if people.size == mix.seats {
    return mix.ages.all(wanted => people.count(it => it.age == wanted.group) >= wanted.count)
      and mix.districts.all(wanted => {
        people.count(it => it.district == wanted.group) >= wanted.count
      })
  }

  for kind in first_kind..mix.ages.size * mix.districts.size {
    age = mix.ages[kind / mix.districts.size].group
    newcomer = person(age, mix.districts[kind % mix.districts.size].group)
    if can_be_filled(mix, people + [newcomer], first_kind: kind) { return true }
  }

  false
}

test "a mix is reachable just when some newcomers would meet every minimum" (
  small: SmallMix,
  neighbors: List<Neighbor>,
) {
  people = neighbors.map(it => person(it.age, it.district))
  for size in 0..=min(people.size, 6) {
    expect small.mix().is_reachable(people[..size]) == can_be_filled(small.mix(), people[..size])
  }
}
