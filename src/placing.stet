// Proves that a weekend's parties can always be placed, however they're pinned. It shows one way to
// do it, in which each unpinned party in turn takes a pitch that nobody has yet.
import ../share/calendar { Friday }
import ../share/features { PitchFeature }
import ../share/pitches { Pitch, all_pitches, pitch_count }
import ./arranging { Party, is_allowed }
import ./state { Booking, State }
import ./validity { is_valid }

pub proof fn booked_can_be_placed(
  db: State,
  friday: Friday,
  booked: [(Text, Booking)],
  parties: [Party],
) {
  require booked.all_distinct(row => row.0) and parties.size == booked.size
  require every party in parties { party.promises.is_empty() }
  require every i, (id, booking) in booked {
    db.bookings.row(id) == booking and db.is_booked(id, friday) and parties[i].pin == booking.pin
  }

  claim if is_valid(db) {
    any arrangement: List<Pitch> { is_allowed(db.features, parties, arrangement) }
  }

  if is_valid(db) {
    pigeonhole(booked, row => row.0, db.booked_ids(friday))
    can_be_placed(db.features, parties)
  }
}

spec fn have_room(pins: [Pitch?]) -> Bool {
  pins.size <= pitch_count and every i in 0..pins.size {
    every j in 0..pins.size { i == j or pins[i] is none or pins[i] != pins[j] }
  }
}

proof fn can_be_placed(features: [PitchFeature], parties: [Party]) {
  require every party in parties { party.promises.is_empty() }
  require have_room(parties.map(party => party.pin))
  claim any arrangement: List<Pitch> { is_allowed(features, parties, arrangement) }

  placed = with_first_placed(parties.map(party => party.pin), parties.size)
  prove is_allowed(features, parties, placed.map(pitch => pitch else 1))
}

spec fn with_first_placed(pins: [Pitch?], count: Int) -> [Pitch?] {
  require have_room(pins) and 0 <= count <= pins.size
  claim result.size == pins.size and have_room(result)
  claim every i in 0..pins.size { pins[i] is none or result[i] == pins[i] }
  claim every i in 0..count { result[i] is not none }

  if count == 0 { return pins }
  earlier = with_first_placed(pins, count - 1)
  if earlier[count - 1] is not none { return earlier }
  proof one_is_free(earlier)
  earlier.with_item_at(count - 1, all_pitches.first_where(pitch => not earlier.has(pitch)))
}

// Otherwise a list of five would hold six different things: each pitch, and none.
proof fn one_is_free(pins: [Pitch?]) {
  require pins.size <= pitch_count and pins.has(none)
  claim any pitch in all_pitches { not pins.has(pitch) }
}
