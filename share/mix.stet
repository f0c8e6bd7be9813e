// The mix of people that a table promises, and whether its empty seats can still deliver it.
import ./background { AgeGroup, Background }
import ./districts { District }

pub const max_seats = 40

pub type Seats = Int where 2 <= it <= max_seats, "A table has from 2 to 40 seats."
pub type Count = Int where 0 <= it <= max_seats, "Enter a number from 0 to 40."

// A promise that at least `count` people at the table will be from `group`.
pub data Minimum<G> { key group: G, count: Count }

pub data Mix { seats: Seats, ages: List<Minimum<AgeGroup>>, districts: List<Minimum<District>> }
  where names_no_group_twice(ages) and names_no_group_twice(districts),
    "Give each group just one minimum."

fn names_no_group_twice<G: Equal>(minimums: [Minimum<G>]) -> Bool {
  minimums.all(one => minimums.count(other => other.group == one.group) == 1)
}

// How many more people from its group a minimum needs. `present` has each seated person's group.
pub fn Minimum.missing<G: Equal>(self, present: [G]) -> Int {
  max(0, @count - present.count(group => group == @group))
}

// A group that's over its minimum doesn't make up for one that's under.
pub fn shortfall<G: Equal>(minimums: [Minimum<G>], present: [G]) -> Int {
  minimums.sum(minimum => minimum.missing(present))
}

pub fn Mix.age_shortfall(self, people: [Background]) -> Int {
  shortfall(@ages, people.map(person => person.age))
}

pub fn Mix.district_shortfall(self, people: [Background]) -> Int {
  shortfall(@districts, people.map(person => person.district))
}

// The number of empty seats that have to be kept. One newcomer can count toward both an age group
// and a district, so this is the larger of the two shortfalls, and not their sum.
pub fn Mix.kept_seats(self, people: [Background]) -> Int {
  max(@age_shortfall(people), @district_shortfall(people))
}

// Whether the seats that `people` leave empty could still meet every minimum.
pub fn Mix.is_reachable(self, people: [Background]) -> Bool {
  claim result
    == (@seats - people.size >= @age_shortfall(people)
      and @seats - people.size >= @district_shortfall(people))

  people.size + @kept_seats(people) <= @seats
}

// Whether someone whose details go from `before` to `after` still counts toward each minimum that
// they did.
pub fn Mix.still_counts(self, before: Background, after: Background) -> Bool {
  claim result
    == (every it in @ages { it.missing([after.age]) <= it.missing([before.age]) }
      and every it in @districts {
        it.missing([after.district]) <= it.missing([before.district])
      })

  (after.age == before.age or not is_promised(@ages, before.age))
    and (after.district == before.district or not is_promised(@districts, before.district))
}

fn is_promised<G: Equal>(minimums: [Minimum<G>], group: G) -> Bool {
  minimums.any(minimum => minimum.group == group and minimum.count > 0)
}

// This says what the rule is for, without speaking of shortfalls: no table is ever over its size,
// and a full one has everyone whom it promised.
pub proof fn full_table_keeps_its_promise(mix: Mix, people: [Background]) {
  require mix.is_reachable(people)
  claim people.size <= mix.seats
  claim if people.size == mix.seats {
    every minimum in mix.ages {
      people.count(person => person.age == minimum.group) >= minimum.count
    }
  }

  claim if people.size == mix.seats {
    every minimum in mix.districts {
      people.count(person => person.district == minimum.group) >= minimum.count
    }
  }
}

pub proof fn newcomer_never_adds_to_shortfall(
  mix: Mix,
  people: [Background],
  newcomer: Background,
) {
  require people.size <= mix.seats
  claim mix.age_shortfall(people + [newcomer]) <= mix.age_shortfall(people)
  claim mix.district_shortfall(people + [newcomer]) <= mix.district_shortfall(people)
}

// Taking one person away frees a seat, and adds at most one to each shortfall. So nobody's leaving
// can put a mix out of reach.
pub proof fn reachable_with_one_fewer(
  mix: Mix,
  more: [Background],
  fewer: [Background],
  gone: Background,
) {
  require is_permutation(more, fewer + [gone])
  claim if mix.is_reachable(more) { mix.is_reachable(fewer) }

  one_fewer(mix.ages, more.map(it => it.age), fewer.map(it => it.age), gone.age)
  one_fewer(mix.districts, more.map(it => it.district), fewer.map(it => it.district), gone.district)
}

proof fn one_fewer<G: Equal>(minimums: [Minimum<G>], more: [G], fewer: [G], gone: G) {
  require every minimum in minimums {
    minimum.missing(fewer) <= minimum.missing(more) + Int(minimum.group == gone)
  }

  claim shortfall(minimums, fewer)
    <= shortfall(minimums, more) + minimums.count(minimum => minimum.group == gone)

  if minimums.size > 0 { one_fewer(minimums[1..], more, fewer, gone) }
}

// Nor can new details, if they count toward all that the old ones did.
pub proof fn reachable_with_new_details(
  mix: Mix,
  others: [Background],
  before: Background,
  after: Background,
) {
  require others.size < max_seats and mix.still_counts(before, after)
  claim if mix.is_reachable(others + [before]) { mix.is_reachable(others + [after]) }

  no_worse(mix.ages, (others + [before]).map(it => it.age), (others + [after]).map(it => it.age))
  no_worse(
    mix.districts,
    (others + [before]).map(it => it.district),
    (others + [after]).map(it => it.district),
  )
}

proof fn no_worse<G: Equal>(minimums: [Minimum<G>], before: [G], after: [G]) {
  require every minimum in minimums { minimum.missing(after) <= minimum.missing(before) }
  claim shortfall(minimums, after) <= shortfall(minimums, before)

  if minimums.size > 0 { no_worse(minimums[1..], before, after) }
}

pub proof fn reachable_in_any_order(mix: Mix, people: [Background], shuffled: [Background]) {
  require is_permutation(people, shuffled)
  claim mix.is_reachable(people) == mix.is_reachable(shuffled)

  no_worse(mix.ages, people.map(it => it.age), shuffled.map(it => it.age))
  no_worse(mix.ages, shuffled.map(it => it.age), people.map(it => it.age))
  no_worse(mix.districts, people.map(it => it.district), shuffled.map(it => it.district))
  no_worse(mix.districts, shuffled.map(it => it.district), people.map(it => it.district))
}
