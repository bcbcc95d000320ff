// Proves that all of a weekend's parties can be placed just when those with a pin or a promise can.
// It shows one way to do it, in which each of the others in turn takes a pitch that nobody has yet.
import ../share/calendar { Friday }
import ../share/pitches { Pitch, all_pitches, pitch_count }
import ./feasibility { is_keepable, keeps, keeps_all }
import ./pitch_search { Party, is_allowed }
import ./state { Booking, State }
import ./validity { is_valid }

// `booked` lists who is booked for the weekend, and `parties` has their pins and promises.
pub spec fn are_booked(
  db: State,
  friday: Friday,
  booked: [(Text, Booking)],
  parties: [Party],
) -> Bool {
  are_saved = parties.size == booked.size and every i, (id, booking) in booked {
    db.bookings.row(id) == booking
      and db.is_booked(id, friday)
      and parties[i].pin == booking.pin
      and parties[i].promises == booking.promises
  }

  are_saved and booked.all_distinct(row => row.0) and every id: Text {
    if db.is_booked(id, friday) {
      any row in booked { row.0 == id }
    }
  }
}

pub proof fn keepable_if_placed(
  db: State,
  friday: Friday,
  booked: [(Text, Booking)],
  parties: [Party],
) {
  require are_booked(db, friday, booked, parties)
  claim every arrangement: List<Pitch> {
    if is_allowed(db.features, parties, arrangement) { is_keepable(db, friday) }
  }

  prove every arrangement: List<Pitch> {
    if is_allowed(db.features, parties, arrangement) { is_keepable(db, friday) }
  } by {
    if is_allowed(db.features, parties, arrangement) {
      prove keeps_all(
        db,
        friday,
        range_list(0, booked.size).map(i => (booked[i].0, arrangement[i])),
      )
    }
  }
}

pub proof fn placed_if_keepable(
  db: State,
  friday: Friday,
  booked: [(Text, Booking)],
  parties: [Party],
) {
  require are_booked(db, friday, booked, parties)
  claim if is_valid(db) and is_keepable(db, friday) { can_be_placed(db, parties) }

  if not is_valid(db) { return }
  pigeonhole(booked, row => row.0, db.booked_ids(friday))
  prove every places: List<(Text, Pitch)> {
    if keeps_all(db, friday, places) { can_be_placed(db, parties) }
  } by {
    if keeps_all(db, friday, places) {
      held = booked.map(
        ((id, booking)) => places
          .first_where(it => it.0 == id and keeps(db, booking, it.1))
          .map(it => it.1)
      )
      prove is_allowed(
        db.features,
        parties,
        with_first_placed(held, held.size).map(pitch => pitch else 1),
      )
    }
  }
}

pub spec fn can_be_placed(db: State, parties: [Party]) -> Bool {
  any arrangement: List<Pitch> { is_allowed(db.features, parties, arrangement) }
}

// This covers a new server, and data from before there were promises.
pub proof fn pins_alone_are_keepable(db: State, friday: Friday) {
  require is_valid(db)
  require every id: Text {
    if db.bookings.row(id) is some(booking) and booking.friday == friday {
      booking.promises.is_empty()
    }
  }

  claim is_keepable(db, friday)

  pinned = db.booked_ids(friday).filter(id => db.bookings.row(id)?.pin is not none)
  prove keeps_all(db, friday, pinned.map(id => (id, db.bookings.row(id)?.pin else 1)))
}

spec fn have_room(pins: [Pitch?]) -> Bool {
  pins.size <= pitch_count and every i in 0..pins.size {
    every j in 0..pins.size { i == j or pins[i] is none or pins[i] != pins[j] }
  }
}

spec fn with_first_placed(pins: [Pitch?], count: Int) -> [Pitch?] {
  require have_room(pins) and 0 <= count <= pins.size
  claim result.size == pins.size and have_room(result)
  claim every i in 0..pins.size { pins[i] is none or result[i] == pins[i] }
  claim every i in 0..count { result[i] is not none }

  if count == 0 { return pins }
  earlier = with_first_placed(pins, count - 1)
  if earlier[count - 1] is not none { return earlier }
  proof one_is_free(earlier)
  earlier.with_item_at(count - 1, all_pitches.first_where(pitch => not earlier.has(pitch)))
}

// Otherwise a list of five would hold six different things: each pitch, and none.
proof fn one_is_free(pins: [Pitch?]) {
  require pins.size <= pitch_count and pins.has(none)
  claim any pitch in all_pitches { not pins.has(pitch) }
}
