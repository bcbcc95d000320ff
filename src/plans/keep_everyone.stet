// "Keep everyone where they are".
part of plans

import calls
import server/backend { Staff, Tx }
import ../../share/calendar { Friday }
import ../../share/pitches { Pitch }
import ../access
import ../feasibility
import ../rules
import ../season
import ../state { Booking, State }
import ../validity { is_valid }

// Pins each party that has a confirmed pitch to it. If they can't all be, none is.
export mutation keep_everyone(staff: Staff, edit db: State, edit tx: Tx, friday: Friday) {
  // Each of the weekend's parties that has a confirmed pitch gets that pin, and no other change.
  claim if succeeds and is_valid(old db) {
    every id: Text {
      every pitch: Pitch {
        if is_told(old db, id, friday, pitch) {
          (old db).bookings.row(id) is some(was)
            and db.bookings.row(id) == Booking { ..was, pin: pitch }
        }
      }
    }
  }

  // Nobody is pinned anywhere else, and nobody else is touched, on this weekend or another.
  claim every id: Text {
    db.bookings.row(id) == (old db).bookings.row(id)
      or (db.bookings.row(id)?.pin is some(pitch) and is_told(old db, id, friday, pitch))
  }

  // Nobody's confirmed pitch changes, nothing is confirmed, and no mail is queued.
  claim every id: Text {
    every pitch: Pitch {
      db.is_confirmed_on(id, pitch) == (old db).is_confirmed_on(id, pitch)
    }
  }

  claim identical(db, State { ..old db, bookings: db.bookings }) and identical(tx, old tx)

  claim if succeeds { rules.weekends_stay_keepable(old db, db, old tx.now) }
  claim if season.is_over(friday, old tx.now) { fails }
  claim if not season.is_over(friday, old tx.now) and has_nothing_to_pin(old db, friday) {
    succeeds and identical(db, old db)
  }

  season.check_not_over(friday, tx.now)
  repinned = pinned_as_confirmed(db, staff, friday)
  if repinned.is_empty() { return }
  for (_, booking) in repinned { check_no_newcomer_has_pin(db, booking) }
  put_all(edit db, repinned)
  proof feasibility.asking_no_more_is_safe(old db, db)
  if not feasibility.can_keep(db, friday) {
    fail calls.invalid("No arrangement could keep everyone where they are and keep every promise.")
  }
}

spec fn is_told(db: State, id: Str, friday: Friday, pitch: Pitch) -> Bool {
  db.is_booked(id, friday) and db.is_confirmed_on(id, pitch)
}

spec fn has_nothing_to_pin(db: State, friday: Friday) -> Bool {
  every id: Text {
    every pitch: Pitch {
      if is_told(db, id, friday, pitch) { db.bookings.row(id)?.pin == pitch }
    }
  }
}

// The bookings that aren't pinned to their confirmed pitch, each as it would be with that pin.
fn pinned_as_confirmed(db: State, staff: Staff, friday: Friday) -> List<(Text, Booking)> {
  claim every (id, booking) in result {
    db.bookings.row(id) is some(was)
      and booking.pin is some(pitch)
      and booking == Booking { ..was, pin: pitch }
      and was.pin != pitch
      and is_told(db, id, friday, pitch)
  }

  claim if is_valid(db) {
    every id: Text {
      every pitch: Pitch {
        if is_told(db, id, friday, pitch) and db.bookings.row(id)?.pin != pitch {
          any row in result { row.0 == id }
        }
      }
    }
  }

  access.booked_on(db, staff, friday).filter_map(((id, booking)) => {
    pitch = try db.confirmed_place(id, booking)?.pitch
    if booking.pin == pitch { return none }
    (id, Booking { ..booking, pin: pitch })
  })
}

fn put_all(edit db: State, rows: [(Text, Booking)]) {
  claim identical(db, State { ..old db, bookings: db.bookings })
  claim every id: Text {
    if rows.any(row => row.0 == id) {
      any row in rows { row.0 == id and db.bookings.row(id) == row.1 }
    } else {
      db.bookings.row(id) == (old db).bookings.row(id)
    }
  }

  for done, (id, booking) in rows {
    invariant identical(db, State { ..old db, bookings: db.bookings })
    invariant every other: Text {
      if rows[..done].any(row => row.0 == other) {
        any row in rows[..done] { row.0 == other and db.bookings.row(other) == row.1 }
      } else {
        db.bookings.row(other) == (old db).bookings.row(other)
      }
    }

    db.bookings.put(id, booking)
  }
}

// A party with no confirmed pitch keeps its pin. Any other is about to be pinned to its own pitch.
fn check_no_newcomer_has_pin(db: State, wanted: Booking) {
  pitch = wanted.pin else return
  (id, holder) = db.bookings.find(it => it.pinned, (wanted.friday, pitch)) else return
  if db.confirmed_place(id, holder) is none {
    fail calls.invalid(
      "{holder.name} is pinned to the pitch confirmed for {wanted.name}. Move that pin first."
    )
  }
}
