// A booking as its camper sees it. Nothing here tells them about another party.
import calls { Seen }
import server/backend { Now, Tx, User }
import ../share/calendar { Friday }
import ../share/features { Feature, PitchFeature, has_all }
import ../share/pitches { Pitch }
import ../share/sentences { speak_to_the_farm }
import ./access
import ./field
import ./season
import ./state { Booking, PartyName, Sign, State, Status }
import ./validity { is_valid }

pub data OwnPitch { number: Pitch, sign: Sign }

// `pitch` is none until the farm has confirmed one. A stay has begun if it's booked, and its
// Saturday has come.
pub data Stay {
  key id: Text,
  friday: Friday,
  name: Text,
  status: Status,
  has_answered: Bool,
  has_begun: Bool,
  is_over: Bool,
  pitch: OwnPitch?,
  promises: List<Feature>,
  pitch_may_change: Bool,
}

// The stay is one of this user's bookings, just as it's saved.
spec fn is_own_stay(db: State, user: User, now: Moment, stay: Stay) -> Bool {
  booking = db.bookings.row(stay.id) else return false
  booking.camper_id == user.id
    and stay.friday == booking.friday
    and stay.name == booking.name
    and stay.status == booking.status
    and stay.promises == booking.promises
    and stay.has_answered == (booking.revision > 0)
    and stay.has_begun
      == (booking.status is :booked and season.has_reached_saturday(booking.friday, now))
    and stay.is_over == season.is_over(booking.friday, now)
    and stay.pitch == own_pitch(db, stay.id, booking)
    and is_confirmed_pitch(db, stay.id, stay.pitch)
    and stay.pitch_may_change == is_owed_warning(db, stay.id, now)
}

// The weekend isn't over, and the pitch that its camper is given lacks something they're promised.
pub spec fn is_owed_warning(db: State, id: Str, now: Moment) -> Bool {
  booking = db.bookings.row(id) else return false
  place = db.confirmed_place(id, booking) else return false
  not season.is_over(booking.friday, now) and any feature in booking.promises {
    not db.features.has(PitchFeature { pitch: place.pitch, feature })
  }
}

// It's the pitch that the confirmed plan gives this party, and is none only if that gives it none.
spec fn is_confirmed_pitch(db: State, id: Str, shown: OwnPitch?) -> Bool {
  match shown {
    some(own) => db.is_confirmed_on(id, own.number) and own.sign == field.sign_of(db, own.number)
    none => every pitch: Pitch { not db.is_confirmed_on(id, pitch) }
  }
}

fn describe(db: State, id: Str, booking: Booking, now: Moment) -> Stay {
  Stay {
    id,
    friday: booking.friday,
    name: booking.name,
    status: booking.status,
    has_answered: booking.revision > 0,
    has_begun: booking.status is :booked and season.has_reached_saturday(booking.friday, now),
    is_over: season.is_over(booking.friday, now),
    pitch: own_pitch(db, id, booking),
    promises: booking.promises,
    pitch_may_change: pitch_may_change(db, id, booking, now),
  }
}

pub fn own_pitch(db: State, id: Str, booking: Booking) -> OwnPitch? {
  claim if db.bookings.row(id) == booking { is_confirmed_pitch(db, id, result) }

  place = try db.confirmed_place(id, booking)
  OwnPitch { number: place.pitch, sign: field.sign_of(db, place.pitch) }
}

// This is all that a camper is told of what any pitch has.
pub fn pitch_may_change(db: State, id: Str, booking: Booking, now: Moment) -> Bool {
  claim if db.bookings.row(id) == booking { result == is_owed_warning(db, id, now) }

  place = db.confirmed_place(id, booking) else return false
  not season.is_over(booking.friday, now)
    and not has_all(db.features, place.pitch, booking.promises)
}

// The soonest comes first, and those that are over come last.
pub spec fn comes_before(a: Stay, b: Stay) -> Bool {
  (a.is_over, a.friday, a.id) < (b.is_over, b.friday, b.id)
}

export query mine(user: User, db: State, now: Now) -> List<Stay> {
  claim succeeds and every stay in result { is_own_stay(db, user, now, stay) }
  claim succeeds and result.strictly_sorted(comes_before)
  claim succeeds and every id: Text {
    if db.bookings.row(id)?.camper_id == user.id {
      any stay in result { stay.id == id }
    }
  }

  access.own_bookings(db, user)
    .map(((id, booking)) => describe(db, id, booking, now))
    .sorted_by(stay => (stay.is_over, stay.friday, stay.id[..]))
}

export query one(user: User, db: State, now: Now, id: Text) -> Stay {
  claim succeeds == (db.bookings.row(id)?.camper_id == user.id)
  claim if succeeds { result.id == id and is_own_stay(db, user, now, result) }

  describe(db, id, access.own_booking(db, user, id), now)
}

// Whatever has happened since a plan was confirmed, nobody arrives to find their pitch taken.
pub proof fn no_pitch_is_promised_twice(
  db: State,
  now: Now,
  ann: User,
  anns_id: Text,
  bo: User,
  bos_id: Text,
) {
  require is_valid(db) and anns_id != bos_id
  claim if one(ann, db, now, anns_id) returns anns and one(bo, db, now, bos_id) returns bos {
    anns.friday != bos.friday or anns.pitch is none or anns.pitch?.number != bos.pitch?.number
  }
}

export query open_weekends(_user: User, now: Now) -> List<Friday> { season.open_weekends(now) }

// A camper may ask for a weekend that's full, and so wait for a place. Returns the booking's id.
export mutation ask(
  user: User,
  edit db: State,
  edit tx: Tx,
  friday: Friday,
  name: PartyName,
) -> Text {
  season.check_open(friday, tx.now)
  has_asked =
    access.own_bookings_on(db, user, friday).any(((_, other)) => other.status is not :canceled)
  if has_asked {
    fail calls.invalid("That weekend is already among your stays.", field: "friday")
  }

  id = tx.new_id()
  db.bookings.insert(id, Booking { friday, name, camper_id: user.id, status: :asked })
  id
}

// allow(mass-assignment): `seen` is only compared with the stay as it stands.
export mutation withdraw(user: User, edit db: State, edit tx: Tx, seen: Seen<Stay>) {
  claim succeeds
    == (one(user, old db, old tx.now, seen.value.id) returns current
      and current == seen.value
      and not current.has_begun
      and not current.is_over)
  claim if succeeds { db.bookings.row(seen.value.id) is none }
  claim db.bookings.differs_only_at((old db).bookings, seen.value.id)

  id = seen.value.id
  booking = access.own_booking(db, user, id)
  season.check_not_over(booking.friday, tx.now)
  stay = describe(db, id, booking, tx.now)

  // This comes first, so that a screen from Friday isn't told to look again and retry.
  if stay.has_begun { fail calls.invalid(speak_to_the_farm) }
  seen.check_unchanged(stay)
  db.remove_booking(id)
}
