// Ways to find things in the tables. None of them asks who the user is, which access.stet does.
part of state

import server/private_rows
import ../../share/answers { Answers }
import ../../share/calendar { Friday }
import ../../share/features { Feature }
import ../../share/pitches { Pitch }
import ../season

// ## Who is booked for a weekend

pub spec fn State.is_booked(self, id: Str, friday: Friday) -> Bool {
  @bookings.row(id) is some(booking) and booking.friday == friday and booking.status is :booked
}

pub spec fn State.booked_ids(self, friday: Friday) -> [Text] {
  opaque

  claim result.all_distinct(id => id)
  claim every id: Text { result.has(id) == @is_booked(id, friday) }

  @bookings.contents().filter((_, row) => row.friday == friday and row.status is :booked).keys()
}

// The parties that are booked for the weekend, in the order that they came, each with its id.
pub fn State.booked_on(self, friday: Friday) -> List<(Text, Booking)> {
  claim result.all_distinct(row => row.0)
  claim every (id, booking) in result { @bookings.row(id) == booking and @is_booked(id, friday) }

  claim every id: Text {
    if @is_booked(id, friday) {
      any row in result { row.0 == id }
    }
  }

  @bookings.all_with_key(it => it.booked, friday).to_list()
}

pub fn State.booked_count(self, friday: Friday) -> Int {
  claim result == min(@booked_ids(friday).size, 1 << 50)

  count = @bookings.count_by(it => it.booked, friday)
  spec indexed = @bookings.rows_with(it => it.booked, friday).keys()
  proof pigeonhole(indexed, id => id, @booked_ids(friday))
  proof pigeonhole(@booked_ids(friday), id => id, indexed)
  count
}

// ## One camper's bookings

// This camper's bookings for the weekend, whatever their status, each with its id.
pub fn State.bookings_of(self, camper_id: Str, friday: Friday) -> List<(Text, Booking)> {
  claim every (id, booking) in result {
    @bookings.row(id) == booking and booking.camper_id == camper_id and booking.friday == friday
  }

  claim every id: Text {
    if @bookings.row(id) is some(booking)
        and booking.camper_id == camper_id
        and booking.friday == friday {
      any row in result { row.0 == id }
    }
  }

  @bookings
    .all_with_key(it => it.camper, camper_id)
    .to_list()
    .filter(((_, booking)) => booking.friday == friday)
}

// Parties with no account have no camper in common, so this never finds one of theirs.
pub fn State.booking_of(
  self,
  camper_id: Text?,
  friday: Friday,
  status: Status,
) -> (Text, Booking)? {
  @bookings_of(try camper_id, friday).first_where(((_, booking)) => booking.status == status)
}

// The camper is booked for a weekend that isn't over.
pub fn State.has_coming_booking(self, camper_id: Str, now: Moment) -> Bool {
  claim result == any id: Text {
    @bookings.row(id) is some(booking)
      and booking.camper_id == camper_id
      and booking.status is :booked
      and not season.is_over(booking.friday, now)
  }

  @bookings
    .all_with_key(it => it.camper, camper_id)
    .to_list()
    .any(((_, booking)) => booking.status is :booked and not season.is_over(booking.friday, now))
}

// ## One party's answers, promises and pitch

// What this booking's party last saved. Only claims can use it, and code asks `access.answers_of`.
pub spec fn State.saved_answers(self, id: Str) -> Answers? {
  stored = try @answers.row(id)
  stored.read(private_rows.read_as(stored.owner))
}

pub spec fn State.has_ticked(self, id: Str, need: Feature) -> Bool {
  @saved_answers(id) is some(saved) and saved.needs.has(need)
}

pub spec fn State.is_promised(self, id: Str, need: Feature) -> Bool {
  @bookings.row(id) is some(booking) and booking.promises.has(need)
}

// The party is booked, and the plan that was last confirmed for its weekend has it on this pitch.
pub spec fn State.is_confirmed_on(self, id: Str, pitch: Pitch) -> Bool {
  booking = @bookings.row(id) else return false
  plan = @plans.row(booking.friday) else return false
  booking.status is :booked
    and any place in plan.places { place.booking_id == id and place.pitch == pitch }
}

// A plan keeps the place of a party that has since been canceled, but that no longer counts.
pub fn State.confirmed_place(self, id: Str, booking: Booking) -> Place? {
  claim if result is some(place) { place.booking_id == id }
  claim if result is some(place) {
    @plans.row(booking.friday) is some(plan) and plan.places.has(place)
  }

  claim (result is not none)
    == (booking.status is :booked
      and @plans.row(booking.friday) is some(plan)
      and any place in plan.places { place.booking_id == id })

  if booking.status is not :booked { return none }
  plan = try @plans.get(booking.friday)
  plan.places.first_where(place => place.booking_id == id)
}
