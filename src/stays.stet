// A booking as its camper sees it.
import server/backend { User }
import ../share/calendar { Friday }
import ./access
import ./state { State, Status }

pub data Stay { key id: Text, friday: Friday, name: Text, status: Status }

export query mine(user: User, db: State) -> List<Stay> {
  access.own_bookings(db, user).map(((id, booking)) => {
    Stay { id, friday: booking.friday, name: booking.name, status: booking.status }
  })
}
