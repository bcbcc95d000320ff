// Every booking, past and future, for the farm to look a party up in.
import fields
import time
import server/backend { Staff }
import ../share/calendar { weekend_name }
import ./access
import ./state { Status, database }
import ./stays

// The table sorts by `friday`, and shows and searches `weekend`.
pub data Entry {
  key id: Text,
  name: Text,
  friday: time.Date,
  weekend: Text,
  email: Text,
  status: Status,
  pitch: Text,
}

pub Entry is fields.Fields

export query entries(staff: Staff) -> List<Entry> {
  (db, members) = (database.state(), database.members())
  access.all_bookings(db, staff).map(((id, booking)) => Entry {
    id,
    name: booking.name,
    friday: booking.friday,
    weekend: weekend_name(booking.friday),
    email: members.get(booking.owner())?.name else "",
    status: booking.status,
    pitch: stays.own_pitch(db, id, booking)?.sign.name else "",
  })
}
