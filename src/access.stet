// Who may see and do what. Queries and mutations get their rows from these functions, and don't
// test the user themselves.
import calls
import server/backend { User }
import ./roles { Role }
import ./state { Booking, State }

pub fn is_staff(user: User) -> Bool { user.role >= Role.helper.rank() }
pub fn is_farmer(user: User) -> Bool { user.role >= Role.farmer.rank() }

// The user's own bookings, each with its id.
pub fn own_bookings(db: State, user: User) -> List<(Text, Booking)> {
  claim every row in result { row.1.camper_id == user.id }

  db.bookings.all_with_key(it => it.camper, user.id).to_list()
}

pub fn own_booking(db: State, user: User, id: Str) -> Booking {
  claim if succeeds { result.camper_id == user.id }

  if db.bookings.get(id) is some(booking) and booking.camper_id == user.id { return booking }
  fail calls.not_found("That booking isn't among your stays.")
}
