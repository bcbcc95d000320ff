// What's true of the tables at all times, so that other proofs can rely on it. `State.invariants`
// proves that each change keeps it true, and tests the rows that a release starts with.
import ../share/calendar { Friday }
import ../share/pitches { pitch_count }
import ./rules
import ./state { Booking, State }

pub spec fn is_valid(db: State) -> Bool {
  all_weekends_fit(db)
    and pins_are_apart(db)
    and answers_have_bookings(db)
    and plans_are_one_to_one(db)
}

spec fn all_weekends_fit(db: State) -> Bool {
  opaque
  every friday: Friday { db.booked_ids(friday).size <= pitch_count }
}

spec fn pins_are_apart(db: State) -> Bool {
  opaque
  every id: Text {
    if db.bookings.row(id) is some(booking) { has_pin_to_itself(db, id, booking) }
  }
}

spec fn has_pin_to_itself(db: State, id: Str, booking: Booking) -> Bool {
  every other_id: Text {
    if db.bookings.row(other_id) is some(other)
        and other_id != id
        and other.friday == booking.friday {
      booking.pin is none or booking.pin != other.pin
    }
  }
}

pub spec fn answers_have_bookings(db: State) -> Bool {
  opaque
  every id: Text {
    if db.answers.row(id) is some(row) {
      db.bookings.row(id) is some(booking) and row.owner == (booking.camper_id else "")
    }
  }
}

spec fn plans_are_one_to_one(db: State) -> Bool {
  opaque
  every friday: Friday {
    if db.plans.row(friday) is some(plan) {
      plan.places.all_distinct(place => place.pitch)
        and plan.places.all_distinct(place => place.booking_id)
    }
  }
}

// ## At a start

pub proof fn new_state_is_valid() { claim is_valid(State {}) }

pub fn all_rows_are_valid(db: State) -> Bool {
  claim if result { is_valid(db) }

  bookings_fit = db.bookings.all().to_list().all(((id, booking)) => fits_in(db, id, booking))
  answers_belong =
    db.answers.all().to_list().all(((id, row)) => db.bookings.get(id)?.owner() == row.owner)
  plans_are_sound = db.plans.all().to_list().all(((_, plan)) => rules.are_one_to_one(plan.places))
  if not (bookings_fit and answers_belong and plans_are_sound) { return false }

  // A weekend that has any booking was tested along with its first.
  prove every friday: Friday { db.booked_ids(friday).size <= pitch_count } by {
    prove if db.booked_ids(friday).first() is some(id) { db.is_booked(id, friday) }
  }

  true
}

fn fits_in(db: State, id: Str, booking: Booking) -> Bool {
  claim if result {
    db.booked_ids(booking.friday).size <= pitch_count and has_pin_to_itself(db, id, booking)
  }

  booked = db.bookings.all_with_key(it => it.booked, booking.friday).to_list()
  shares_pin = booking.pin is not none
    and booked.any(((other_id, other)) => other_id != id and other.pin == booking.pin)
  db.booked_count(booking.friday) <= pitch_count and not shares_pin
}

// ## After a change

pub proof fn weekends_still_fit(before: State, after: State) {
  claim if all_weekends_fit(before) and only_fills_a_vacancy(before, after) {
    all_weekends_fit(after)
  }

  if all_weekends_fit(before) and only_fills_a_vacancy(before, after) {
    prove every friday: Friday { after.booked_ids(friday).size <= pitch_count } by {
      weekend_still_fits(before, after, friday)
    }
  }
}

// At most one party is newly booked for each weekend, and only if that had room.
spec fn only_fills_a_vacancy(before: State, after: State) -> Bool {
  every id: Text {
    if after.bookings.row(id) is some(booking)
        and booking.status is :booked
        and not before.is_booked(id, booking.friday) {
      before.booked_ids(booking.friday).size < pitch_count and every other: Text {
        if after.is_booked(other, booking.friday) {
          other == id or before.is_booked(other, booking.friday)
        }
      }
    }
  }
}

proof fn weekend_still_fits(before: State, after: State, friday: Friday) {
  require all_weekends_fit(before) and only_fills_a_vacancy(before, after)
  claim after.booked_ids(friday).size <= pitch_count

  (earlier, latest) = (before.booked_ids(friday), after.booked_ids(friday))
  if latest.first_where(id => not earlier.has(id)) is some(newcomer) {
    pigeonhole(latest, id => id, earlier + [newcomer])
  } else {
    pigeonhole(latest, id => id, earlier)
  }
}
