// A round table seen from above, with a circle for each seat.
import math
import ../../src/access { Availability }
import ./words { say }

type Seat = own | taken | kept | empty

const ring_radius = 40.0

// The reader's own seat is always drawn first, so its place says nothing about the others.
fn seat_at(position: Int, seated: Int, kept: Int, has_own_seat: Bool) -> Seat {
  if position == 0 and has_own_seat { return :own }
  if position < seated { return :taken }
  if position < seated + kept { :kept } else { :empty }
}

// Only facilitators are told how many seats are `kept`.
pub view TableDrawing(availability: Availability, kept: Int = 0, has_own_seat: Bool = false) {
  live seats = availability.mix.seats
  live step = 2.0 * math.pi / F64(@seats)
  live seat_radius = min(7.5, ring_radius * @step * 0.38)

  <svg
    class="table-drawing"
    viewBox="-50 -50 100 100"
    role="img"
    aria-label={say(:seats_taken(availability.seated, @seats))}
  >
    <circle class="top" r={ring_radius - @seat_radius - 3.5}/>
    <text>"{availability.seated}/{@seats}"</text>
    for position in 0..@seats {
      angle = F64(position) * @step
      <circle
        class="seat seat-{seat_at(position, availability.seated, kept, has_own_seat).name}"
        cx={(ring_radius * angle.sin()).to_fixed(2)}
        cy={(-ring_radius * angle.cos()).to_fixed(2)}
        r={@seat_radius.to_fixed(2)}
      />
    }
  </svg>
}
