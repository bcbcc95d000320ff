// Whether a weekend's pins and promises can all be kept together. Nobody's answers come into that.
import ../share/calendar { Friday }
import ../share/features { Feature }
import ./arranging { Party }
import ./season
import ./state { State }

pub fn can_keep(db: State, friday: Friday) -> Bool {
  has_arrangement(db, booked_parties(db, friday))
}

// Whether one more party could be booked, and then promised all of these needs.
pub fn could_add(db: State, friday: Friday, needs: [Feature]) -> Bool {
  has_arrangement(db, booked_parties(db, friday) + [Party { promises: needs.list() }])
}

// The earliest weekend that isn't over, and has promises that can't all be kept.
pub fn first_broken(db: State, now: Moment) -> Friday? {
  db.bookings.all()
    .values()
    .filter(booking => not booking.promises.is_empty() and not season.is_over(booking.friday, now))
    .map(booking => booking.friday)
    .filter(friday => not can_keep(db, friday))
    .min()
}

fn booked_parties(db: State, friday: Friday) -> List<Party> {
  booked = db.bookings.all_with_key(it => it.booked, friday).to_list()
  booked.map(((_, booking)) => Party { pin: booking.pin, promises: booking.promises })
}

fn has_arrangement(db: State, parties: [Party]) -> Bool {
  not arranging.allowed_arrangements(db.features, parties).is_empty()
}
