// Pinning one party to a pitch, or unpinning it.
part of plans

import calls
import server/backend { Staff, Tx }
import ../../share/calendar { Friday }
import ../../share/pitches { Pitch }
import ../access
import ../feasibility
import ../rules
import ../season
import ../state { Booking, State }

// A `pin` of none unpins the party.
export mutation set_pin(staff: Staff, edit db: State, edit tx: Tx, id: Text, pin: Pitch?) {
  claim if succeeds {
    (old db).bookings.row(id) is some(was) and db.bookings.row(id) == Booking { ..was, pin }
  }

  claim if succeeds { db.bookings.differs_only_at((old db).bookings, id) }
  claim if succeeds { rules.weekends_stay_keepable(old db, db, old tx.now) }

  booking = access.booking(db, staff, id)
  season.check_not_over(booking.friday, tx.now)
  if booking.status is not :booked {
    fail calls.invalid("{booking.name} isn't booked, so can't be pinned.")
  }

  if pin is some(pitch) { check_free_to_pin(db, id, booking.friday, pitch) }
  db.bookings.put(id, Booking { ..booking, pin })
  proof feasibility.asking_no_more_is_safe(old db, db)
  if pin is not none and not feasibility.can_keep(db, booking.friday) {
    fail calls.invalid(
      "No arrangement could put {booking.name} there and keep every pin and promise."
    )
  }
}

fn check_free_to_pin(db: State, id: Str, friday: Friday, pitch: Pitch) {
  claim if succeeds {
    every other_id: Text {
      if db.bookings.row(other_id) is some(other) and other.friday == friday {
        other_id == id or other.pin != pitch
      }
    }
  }

  if db.bookings.find(it => it.pinned, (friday, pitch)) is some((other_id, other))
      and other_id != id {
    fail calls.invalid("That pitch is pinned for {other.name}. Unpin them first.")
  }
}
