// Whether a weekend's pins and promises can all be kept together. Nobody's answers come into that.
import ../share/calendar { Friday }
import ../share/features { Feature, has_all }
import ../share/pitches { Pitch }
import ./feasibility_proofs
import ./pitch_search { Party }
import ./rules
import ./season
import ./state { Booking, State }
import ./validity { is_valid }

// The weekend's parties that have a pin or a promise can each have a pitch that keeps them.
// feasibility_proofs.stet shows that the others then fit in.
pub spec fn is_keepable(db: State, friday: Friday) -> Bool {
  any places: List<(Text, Pitch)> { keeps_all(db, friday, places) }
}

pub spec fn keeps_all(db: State, friday: Friday, places: [(Text, Pitch)]) -> Bool {
  places.all_distinct(place => place.1) and every id: Text {
    if db.bookings.row(id) is some(booking)
        and booking.friday == friday
        and booking.has_pin_or_promise() {
      any place in places { place.0 == id and keeps(db, booking, place.1) }
    }
  }
}

pub spec fn keeps(db: State, booking: Booking, pitch: Pitch) -> Bool {
  (booking.pin is none or booking.pin == pitch) and has_all(db.features, pitch, booking.promises)
}

// The weekend has no new pin or promise, and if it has any promise, no pitch has lost anything.
spec fn asks_no_more(before: State, after: State, friday: Friday) -> Bool {
  every id: Text {
    if after.bookings.row(id) is some(booking) and booking.friday == friday {
      rules.asks_nothing_new(before.bookings.row(id), booking)
        and (booking.promises.is_empty() or rules.loses_no_feature(before, after))
    }
  }
}

pub proof fn asking_no_more_is_safe(before: State, after: State) {
  claim every friday: Friday {
    if is_keepable(before, friday) and asks_no_more(before, after, friday) {
      is_keepable(after, friday)
    }
  }

  prove every friday: Friday {
    if is_keepable(before, friday) and asks_no_more(before, after, friday) {
      is_keepable(after, friday)
    }
  } by {
    // Whatever kept everything before the change still does.
    prove every places: List<(Text, Pitch)> {
      if keeps_all(before, friday, places) { keeps_all(after, friday, places) }
    }
  }
}

pub fn can_keep(db: State, friday: Friday) -> Bool {
  claim if result { is_keepable(db, friday) }
  claim if is_valid(db) and is_keepable(db, friday) { result }

  booked = db.booked_on(friday)
  parties = parties_of(booked)
  proof feasibility_proofs.placed_if_keepable(db, friday, booked, parties)
  proof feasibility_proofs.keepable_if_placed(db, friday, booked, parties)
  has_arrangement(db, parties)
}

// Whether one more party could be booked, and then promised all of these needs.
pub fn could_add(db: State, friday: Friday, needs: [Feature]) -> Bool {
  has_arrangement(db, parties_of(db.booked_on(friday)) + [Party { promises: needs.list() }])
}

// The earliest weekend that isn't over, and has promises that can't all be kept.
pub fn first_broken(db: State, now: Moment) -> Friday? {
  claim if is_valid(db) and result is some(friday) {
    not season.is_over(friday, now) and not is_keepable(db, friday)
  }

  claim every id: Text {
    if db.bookings.row(id) is some(booking)
        and not booking.promises.is_empty()
        and not season.is_over(booking.friday, now) {
      is_keepable(db, booking.friday) or (result is some(first) and first <= booking.friday)
    }
  }

  db.bookings.all()
    .values()
    .filter(booking => not booking.promises.is_empty() and not season.is_over(booking.friday, now))
    .map(booking => booking.friday)
    .filter(friday => not can_keep(db, friday))
    .min()
}

fn parties_of(booked: [(Text, Booking)]) -> List<Party> {
  booked.map(((_, booking)) => Party { pin: booking.pin, promises: booking.promises })
}

fn has_arrangement(db: State, parties: [Party]) -> Bool {
  not pitch_search.allowed_arrangements(db.features, parties).is_empty()
}
