// What the farm decides about a weekend's plan.
import calls
import server/backend { Staff, Tx }
import ../share/pitches { Pitch }
import ./access
import ./season
import ./state { Booking, State }

// A `pin` of none unpins the party.
export mutation set_pin(staff: Staff, edit db: State, edit tx: Tx, id: Text, pin: Pitch?) {
  booking = access.booking(db, staff, id)
  season.check_not_over(booking.friday, tx.now)
  if booking.status is not :booked {
    fail calls.invalid("{booking.name} isn't booked, so can't be pinned.")
  }

  if pin is some(pitch)
      and db.bookings.find(it => it.pinned, (booking.friday, pitch)) is some((other_id, other))
      and other_id != id {
    fail calls.invalid("That pitch is pinned for {other.name}. Unpin them first.")
  }

  db.bookings.put(id, Booking { ..booking, pin })
}
