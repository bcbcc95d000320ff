// What the farm decides about a weekend's plan.
import calls { Seen }
import server/backend { Staff, Tx, User }
import ../share/calendar { Friday }
import ../share/features { Feature, pitch_has }
import ../share/pitches { Pitch }
import ./access
import ./feasibility
import ./rules
import ./season
import ./state { Booking, Plan, State }
import ./stay_mail
import ./suggestions
import ./validity { is_valid }

// A `pin` of none unpins the party.
export mutation set_pin(staff: Staff, edit db: State, edit tx: Tx, id: Text, pin: Pitch?) {
  claim if succeeds {
    (old db).bookings.row(id) is some(was) and db.bookings.row(id) == Booking { ..was, pin }
  }

  claim if succeeds { db.bookings.differs_only_at((old db).bookings, id) }
  claim if succeeds { rules.weekends_stay_keepable(old db, db, old tx.now) }

  booking = access.booking(db, staff, id)
  season.check_not_over(booking.friday, tx.now)
  if booking.status is not :booked {
    fail calls.invalid("{booking.name} isn't booked, so can't be pinned.")
  }

  if pin is some(pitch) { check_free_to_pin(db, id, booking.friday, pitch) }
  db.bookings.put(id, Booking { ..booking, pin })
  proof feasibility.asking_no_more_is_safe(old db, db)
  if pin is not none and not feasibility.can_keep(db, booking.friday) {
    fail calls.invalid(
      "No arrangement could put {booking.name} there and keep every pin and promise."
    )
  }
}

fn check_free_to_pin(db: State, id: Str, friday: Friday, pitch: Pitch) {
  claim if succeeds {
    every other_id: Text {
      if db.bookings.row(other_id) is some(other) and other.friday == friday {
        other_id == id or other.pin != pitch
      }
    }
  }

  if db.bookings.find(it => it.pinned, (friday, pitch)) is some((other_id, other))
      and other_id != id {
    fail calls.invalid("That pitch is pinned for {other.name}. Unpin them first.")
  }
}

// Pins each party that has a confirmed pitch to it. If they can't all be, none is.
export mutation keep_everyone(staff: Staff, edit db: State, edit tx: Tx, friday: Friday) {
  // Each of the weekend's parties that has a confirmed pitch gets that pin, and no other change.
  claim if succeeds and is_valid(old db) {
    every id: Text {
      every pitch: Pitch {
        if is_told(old db, id, friday, pitch) {
          (old db).bookings.row(id) is some(was)
            and db.bookings.row(id) == Booking { ..was, pin: pitch }
        }
      }
    }
  }

  // Nobody is pinned anywhere else, and nobody else is touched, on this weekend or another.
  claim every id: Text {
    db.bookings.row(id) == (old db).bookings.row(id)
      or (db.bookings.row(id)?.pin is some(pitch) and is_told(old db, id, friday, pitch))
  }

  // Nobody's confirmed pitch changes, nothing is confirmed, and no mail is queued.
  claim every id: Text {
    every pitch: Pitch {
      db.is_confirmed_on(id, pitch) == (old db).is_confirmed_on(id, pitch)
    }
  }

  claim identical(db, State { ..old db, bookings: db.bookings }) and identical(tx, old tx)

  claim if succeeds { rules.weekends_stay_keepable(old db, db, old tx.now) }
  claim if season.is_over(friday, old tx.now) { fails }
  claim if not season.is_over(friday, old tx.now) and has_nothing_to_pin(old db, friday) {
    succeeds and identical(db, old db)
  }

  season.check_not_over(friday, tx.now)
  repinned = pinned_as_confirmed(db, staff, friday)
  if repinned.is_empty() { return }
  for (_, booking) in repinned { check_no_newcomer_has_pin(db, booking) }
  put_all(edit db, repinned)
  proof feasibility.asking_no_more_is_safe(old db, db)
  if not feasibility.can_keep(db, friday) {
    fail calls.invalid("No arrangement could keep everyone where they are and keep every promise.")
  }
}

spec fn is_told(db: State, id: Str, friday: Friday, pitch: Pitch) -> Bool {
  db.is_booked(id, friday) and db.is_confirmed_on(id, pitch)
}

spec fn has_nothing_to_pin(db: State, friday: Friday) -> Bool {
  every id: Text {
    every pitch: Pitch {
      if is_told(db, id, friday, pitch) { db.bookings.row(id)?.pin == pitch }
    }
  }
}

// The bookings that aren't pinned to their confirmed pitch, each as it would be with that pin.
fn pinned_as_confirmed(db: State, staff: Staff, friday: Friday) -> List<(Text, Booking)> {
  claim every (id, booking) in result {
    db.bookings.row(id) is some(was)
      and booking.pin is some(pitch)
      and booking == Booking { ..was, pin: pitch }
      and was.pin != pitch
      and is_told(db, id, friday, pitch)
  }

  claim if is_valid(db) {
    every id: Text {
      every pitch: Pitch {
        if is_told(db, id, friday, pitch) and db.bookings.row(id)?.pin != pitch {
          any row in result { row.0 == id }
        }
      }
    }
  }

  access.booked_on(db, staff, friday).filter_map(((id, booking)) => {
    pitch = try db.confirmed_place(id, booking)?.pitch
    if booking.pin == pitch { return none }
    (id, Booking { ..booking, pin: pitch })
  })
}

fn put_all(edit db: State, rows: [(Text, Booking)]) {
  claim identical(db, State { ..old db, bookings: db.bookings })
  claim every id: Text {
    if rows.any(row => row.0 == id) {
      any row in rows { row.0 == id and db.bookings.row(id) == row.1 }
    } else {
      db.bookings.row(id) == (old db).bookings.row(id)
    }
  }

  for done, (id, booking) in rows {
    invariant identical(db, State { ..old db, bookings: db.bookings })
    invariant every other: Text {
      if rows[..done].any(row => row.0 == other) {
        any row in rows[..done] { row.0 == other and db.bookings.row(other) == row.1 }
      } else {
        db.bookings.row(other) == (old db).bookings.row(other)
      }
    }

    db.bookings.put(id, booking)
  }
}

// A party with no confirmed pitch keeps its pin. Any other is about to be pinned to its own pitch.
fn check_no_newcomer_has_pin(db: State, wanted: Booking) {
  pitch = wanted.pin else return
  (id, holder) = db.bookings.find(it => it.pinned, (wanted.friday, pitch)) else return
  if db.confirmed_place(id, holder) is none {
    fail calls.invalid(
      "{holder.name} is pinned to the pitch confirmed for {wanted.name}. Move that pin first."
    )
  }
}

export mutation set_promise(
  staff: Staff,
  edit db: State,
  edit tx: Tx,
  id: Text,
  need: Feature,
  is_promised: Bool,
) {
  claim if succeeds {
    every other: Feature {
      db.is_promised(id, other)
        == if other == need { is_promised } else { (old db).is_promised(id, other) }
    }
  }

  // Nothing else changes, so nobody is moved from a confirmed pitch.
  claim if succeeds and db.bookings.row(id) is some(saved) {
    (old db).bookings.row(id) is some(was) and saved == Booking { ..was, promises: saved.promises }
  }

  claim db.bookings.differs_only_at((old db).bookings, id)
  claim identical(db, State { ..old db, bookings: db.bookings })

  claim if succeeds { rules.weekends_stay_keepable(old db, db, old tx.now) }

  // A repeat changes and mails nothing.
  claim if (old db).is_promised(id, need) == is_promised {
    identical(db, old db) and identical(tx, old tx)
  }

  booking = access.booking(db, staff, id)
  season.check_not_over(booking.friday, tx.now)
  if booking.promises.has(need) == is_promised { return }
  if booking.status is not :booked {
    fail calls.invalid("{booking.name} isn't booked, so can't be promised anything.")
  }

  is_ticked =
    access.answers_of(db, User.of_staff(staff), id) is some(answers) and answers.needs.has(need)
  if is_promised and not is_ticked {
    fail calls.invalid("{booking.name} hasn't ticked {need.phrase} as a need.")
  }

  promises =
    Feature.all.filter(it => if it == need { is_promised } else { booking.promises.has(it) })
  db.bookings.put(id, Booking { ..booking, promises })
  proof feasibility.asking_no_more_is_safe(old db, db)
  if is_promised and not feasibility.can_keep(db, booking.friday) {
    fail calls.invalid(
      "No arrangement could give {booking.name} {need.phrase} and keep every pin and promise."
    )
  }

  stay_mail.queue(edit tx, id, booking)
}

// allow(mass-assignment): `seen` is only compared with the server's own suggestion.
export mutation confirm(
  staff: Staff,
  edit db: State,
  edit tx: Tx,
  friday: Friday,
  seen: Seen<Plan>,
) {
  // What's saved is what was shown, and nobody's answers have changed since.
  claim if succeeds { db.plans.row(friday) == seen.value }
  claim if succeeds {
    every place in seen.value.places {
      db.bookings.row(place.booking_id)?.revision == place.revision
    }
  }

  // Nobody is given a pitch that lacks something that they've been promised.
  claim if succeeds {
    every place in seen.value.places {
      every need: Feature {
        if db.is_promised(place.booking_id, need) { pitch_has(db.features, place.pitch, need) }
      }
    }
  }

  // The plan that's shown now is always accepted, unless it's empty or its weekend is over.
  claim succeeds
    == (not season.is_over(friday, old tx.now)
      and not seen.value.places.is_empty()
      and seen.value == suggestions.suggested_plan(old db, staff, friday))

  // Each party gets the pitch that the farmer saw it on, and no other weekend is touched.
  claim if succeeds {
    every place in seen.value.places {
      every pitch: Pitch {
        db.is_confirmed_on(place.booking_id, pitch) == (pitch == place.pitch)
      }
    }
  }

  claim every other: Friday {
    other == friday or db.plans.row(other) == (old db).plans.row(other)
  }

  claim identical(db, State { ..old db, plans: db.plans })

  season.check_not_over(friday, tx.now)
  plan = suggestions.suggested_plan(db, staff, friday)
    else fail calls.invalid("No plan keeps all of that weekend's pins and promises.")
  seen.check_unchanged(
    plan,
    message: "{what_changed(db, seen.value, plan)} after this plan was shown. Look it over again.",
  )
  if plan.places.is_empty() { fail calls.invalid("Nobody is booked for that weekend.") }
  mail_new_pitches(db, edit tx, plan)
  db.plans.put(friday, plan)
}

fn mail_new_pitches(db: State, edit tx: Tx, plan: Plan) {
  for place in plan.places {
    id = place.booking_id
    if db.bookings.get(id) is some(booking)
        and db.confirmed_place(id, booking)?.pitch != place.pitch {
      stay_mail.queue(edit tx, id, booking)
    }
  }
}

fn what_changed(db: State, shown: Plan, current: Plan) -> Text {
  for place in shown.places {
    if db.bookings.get(place.booking_id) is some(booking) and booking.revision != place.revision {
      return "{booking.name} changed their answers"
    }
  }

  if shown.places.map(it => it.booking_id) != current.places.map(it => it.booking_id) {
    return "The bookings changed"
  }

  if shown.borders != current.borders { "The field changed" } else { "The suggestion changed" }
}
