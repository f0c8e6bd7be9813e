// The page's sentences that have values in them. The rest are passed to `translate` where they're
// used, and site/catalogs has both kinds in other languages.
import messages

pub table Say                                   | text: Literal? {
  seats_taken(taken: Int, seats: Int)           | `{taken} of {seats} seats taken`
  in_line(position: Int)                        | `No. {position} on the waiting list`
  waiting(count: Int)                           | `{count} waiting`
  kept_for_mix(count: Int)                      | `{count, plural, one {The empty seat is} other {The empty seats are}} kept for the promised mix.`
  aged(ages: Text)                              | `aged {ages}`
  from(district: Text)                          | `from {district}`
  facilitated_by(name: Text)                    | `Facilitated by {name}`
  overlaps_seat(title: Text)                    | `You have a seat at “{title}” at the same time.`
  confirm_move(title: Text)                     | `Move to “{title}”?`
  counted_as(ages: Text, district: Text, region: Text) | `You count as aged {ages}, from {district} ({region}).`
  seated_of(seated: Int, minimum: Int)          | `{seated} (min. {minimum})`
  minimum(minimum: Int)                         | `min. {minimum}`
  missing(count: Int)                           | `Needs {count}`
  shortfall(count: Int)                         | `{count, plural, =0 {Nobody more needed} one {# more person needed} other {# more people needed}}`
  remove(name: Text)                            | `Remove {name}`
  confirm_removal(name: Text)                   | `Take {name} off the list?`
  minimums_total(by_age: Int, by_district: Int) | `The minimums add up to {by_age} by age and {by_district} by district.`
  too_many_for(seats: Int)                      | `Neither can be more than the {seats} seats.`
  kept_at_first(kept: Int, free: Int)           | `At an empty table, that keeps {kept, plural, one {# seat} other {# seats}} and leaves {free} for anyone.`
  change(email: Text)                           | `Change {email}`
  confirm_disabling(name: Text)                 | `Disable {name}?`
}

pub Say is translated
