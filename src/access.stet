// Who may see and do what. Queries and mutations get their rows from these functions, and don't
// test the user themselves.
import calls
import server/backend { Staff, User }
import server/members { Member }
import server/private_rows
import ../share/answers { Answers }
import ../share/calendar { Friday }
import ./roles { Role }
import ./state { Booking, State }

pub fn is_staff(user: User) -> Bool { user.role >= Role.helper.rank() }
pub fn is_farmer(user: User) -> Bool { user.role >= Role.farmer.rank() }

// Only the farmer changes the field, and gives out roles.
pub fn check_farmer(staff: Staff) {
  if not is_farmer(User.of_staff(staff)) { fail calls.forbidden("Only a farmer can do that.") }
}

pub fn check_may_invite(staff: Staff, role: Role) {
  if role is not :camper { check_farmer(staff) }
}

// Staff can change the accounts of a lower rank, and farmers can also change each other's. This is
// for the page to go by, since Stet's `members` refuses the change itself.
pub fn may_change_account(staff: Staff, member: Member) -> Bool {
  is_another_farmer =
    is_farmer(User.of_staff(staff)) and member.role == staff.role and member.id != staff.id
  member.role < staff.role or is_another_farmer
}

// The user's own bookings, each with its id.
pub fn own_bookings(db: State, user: User) -> List<(Text, Booking)> {
  claim every row in result { row.1.camper_id == user.id }
  claim result.all_distinct(row => row.0)
  claim every (id, booking) in result { db.bookings.row(id) == booking }
  claim every id: Text {
    if db.bookings.row(id)?.camper_id == user.id {
      any row in result { row.0 == id }
    }
  }

  db.bookings.all_with_key(it => it.camper, user.id).to_list()
}

pub fn own_bookings_on(db: State, user: User, friday: Friday) -> List<(Text, Booking)> {
  db.bookings_of(user.id, friday)
}

pub fn own_booking(db: State, user: User, id: Str) -> Booking {
  claim if succeeds { result.camper_id == user.id }

  if db.bookings.get(id) is some(booking) and booking.camper_id == user.id { return booking }
  fail calls.not_found("That booking isn't among your stays.")
}

pub fn booking(db: State, _staff: Staff, id: Str) -> Booking {
  db.bookings.get(id) else fail calls.not_found("That party has canceled.")
}

pub fn all_bookings(db: State, _staff: Staff) -> List<(Text, Booking)> {
  db.bookings.all().to_list()
}

pub fn requests_on(db: State, _staff: Staff, friday: Friday) -> List<(Text, Booking)> {
  db.bookings.all_with_key(it => it.asked, friday).to_list()
}

pub fn booked_on(db: State, _staff: Staff, friday: Friday) -> List<(Text, Booking)> {
  db.booked_on(friday)
}

pub fn booking_to_answer(db: State, user: User, id: Str) -> Booking {
  if is_staff(user) and db.bookings.get(id) is some(booking) and booking.camper_id != user.id {
    if booking.camper_id is none { return booking }
    fail calls.forbidden("Only {booking.name} can change their answers.")
  }

  own_booking(db, user, id)
}

// Gives none if the party hasn't answered, or if its answers aren't for this user to see.
pub fn answers_of(db: State, user: User, id: Str) -> Answers? {
  claim (result is not none)
    == (db.answers.row(id) is some(row)
      and (row.owner == user.id or user.role >= Role.helper.rank()))
  claim result is none or result == db.saved_answers(id)

  stored = try db.answers.get(id)
  stored.read(private_rows.read_as(if is_staff(user) { stored.owner } else { user.id }))
}
