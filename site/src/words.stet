// The page's sentences that have values in them. The rest are passed to `translate` where they're
// used, and site/catalogs has both kinds in other languages.
import messages

pub table Say                         | text: Literal? {
  seats_taken(taken: Int, seats: Int) | `{taken} of {seats} seats taken`
  in_line(position: Int)              | `No. {position} on the waiting list`
}

pub Say is translated
