// What each rule in state/rule_list.stet means. They compare the State before and after one change.
// `old_row` is none for a row that's being added, and `new_row` for one that's being removed.
import server/saved_state { Tx }
import ../share/calendar { Friday }
import ../share/features { Feature, has_all }
import ../share/pitches { pitch_count }
import ./feasibility
import ./roles { Role }
import ./season
import ./state { Booking, Place, State }

fn is_by_staff(tx: Tx) -> Bool { tx.role >= Role.helper.rank() }

pub fn only_own_name(before: State, after: State, tx: Tx) -> Bool {
  is_by_staff(tx) or after.names.all_changes(before.names, (id, _, _) => id == tx.user_id)
}

pub fn only_farm_invites(before: State, after: State, tx: Tx) -> Bool {
  is_by_staff(tx) or after.invited_at.all_changes(before.invited_at, (id, _, new_row) => {
    is_too_soon = before.invited_at.get(id) is some(last) and last <= tx.now < last + 10m
    new_row == tx.now and before.has_coming_booking(id, tx.now) and not is_too_soon
  })
}

pub fn only_farmers_field(before: State, after: State, tx: Tx) -> Bool {
  is_unchanged = after.borders == before.borders
    and after.features == before.features
    and after.signs.all_changes(before.signs, (_, _, _) => false)
  is_unchanged or tx.role >= Role.farmer.rank()
}

pub fn only_own_bookings(before: State, after: State, tx: Tx) -> Bool {
  is_by_staff(tx) or after.bookings.all_changes(before.bookings, (_, old_row, new_row) => {
    (old_row is none or old_row?.camper_id == tx.user_id)
      and (new_row is none or new_row?.camper_id == tx.user_id)
  })
}

pub fn only_staff_decide(before: State, after: State, tx: Tx) -> Bool {
  if is_by_staff(tx) { return true }
  after.plans.all_changes(before.plans, (_, _, _) => false)
    and after.bookings.all_changes(before.bookings, (_, old_row, new_row) => {
      booking = new_row else return true
      booking.status == (old_row?.status else :asked)
        and booking.pin == old_row?.pin
        and has_no_new_promise(old_row, booking)
    })
}

fn has_no_new_promise(old_row: Booking?, booking: Booking) -> Bool {
  booking.promises.all(promise => old_row is some(was) and was.promises.has(promise))
}

pub fn bookings_keep_weekend_and_camper(before: State, after: State) -> Bool {
  after.bookings.all_changes(before.bookings, (_, old_row, new_row) => {
    old_row is none
      or new_row is none
      or (old_row?.friday == new_row?.friday and old_row?.camper_id == new_row?.camper_id)
  })
}

// A canceled party may still be in its weekend's plan, so reopening its booking would give it a
// pitch that nobody had looked at again.
pub fn decisions_stand(before: State, after: State) -> Bool {
  after.bookings.all_changes(before.bookings, (_, old_row, new_row) => {
    (some(earlier), some(later)) = (old_row, new_row) else return true
    earlier.status == later.status or earlier.status is :asked or later.status is :canceled
  })
}

// This is about a booking that becomes booked, since older data may have a camper booked twice.
pub fn one_place_each(before: State, after: State) -> Bool {
  after.bookings.all_changes(before.bookings, (id, old_row, new_row) => {
    booking = new_row else return true
    camper_id = booking.camper_id else return true
    if booking.status is not :booked or old_row?.status == :booked { return true }
    after.bookings_of(camper_id, booking.friday)
      .all(((other_id, other)) => other_id == id or other.status is not :booked)
  })
}

// Answers go with a booking, so a second one would leave the camper's answers behind on the first.
pub fn bookings_are_not_repeated(before: State, after: State) -> Bool {
  after.bookings.all_changes(before.bookings, (_, old_row, new_row) => {
    (none, some(booking)) = (old_row, new_row) else return true
    camper_id = booking.camper_id else return true
    before.bookings_of(camper_id, booking.friday).all(((_, other)) => other.status is :canceled)
  })
}

pub fn only_own_answers(before: State, after: State, tx: Tx) -> Bool {
  after.answers.all_changes(before.answers, (id, _, _) => {
    booking = before.bookings.get(id) else return false
    if booking.camper_id is none { is_by_staff(tx) } else { booking.camper_id == tx.user_id }
  })
}

// Answers have the same owner as their booking, and don't outlast it.
pub fn answers_follow_bookings(before: State, after: State) -> Bool {
  same_owner = after.answers.all_changes(before.answers, (id, _, new_row) => {
    new_row is none or new_row?.owner == after.bookings.get(id)?.owner()
  })

  same_owner and after.bookings.all_changes(before.bookings, (id, _, new_row) => {
    new_row is not none or not after.answers.has(id)
  })
}

// A revision goes up when the answers change and never goes down, so two that are equal mean that
// nothing changed in between.
pub fn answers_are_revised(before: State, after: State) -> Bool {
  goes_up = after.answers.all_changes(before.answers, (id, _, _) => {
    booking = after.bookings.get(id) else return true
    booking.revision > (before.bookings.get(id)?.revision else 0)
  })

  goes_up and after.bookings.all_changes(before.bookings, (_, old_row, new_row) => {
    booking = new_row else return true
    booking.revision >= (old_row?.revision else 0)
  })
}

// A plan that's saved has a place for each party that's booked, and rests on the present borders.
// None is ever removed, which would take campers' pitches away.
pub fn plans_are_current(before: State, after: State) -> Bool {
  after.plans.all_changes(before.plans, (friday, _, new_row) => {
    plan = new_row else return false
    plan.borders == after.borders
      and plan.places.size == after.booked_count(friday)
      and are_one_to_one(plan.places)
      and plan.places.all(
        place => after.bookings.get(place.booking_id) is some(booking)
          and is_current(place, booking, friday)
          and has_all(after.features, place.pitch, booking.promises)
      )
  })
}

// If the change that saves a plan also altered what it rests on, nobody could have been shown it.
pub fn plans_are_saved_alone(before: State, after: State) -> Bool {
  after.plans.all_changes(before.plans, (_, _, _) => false)
    or (after.borders == before.borders
      and after.features == before.features
      and after.bookings.all_changes(before.bookings, (_, _, _) => false))
}

// No pitch is given twice, and no party is placed twice.
pub fn are_one_to_one(places: [Place]) -> Bool {
  claim result == every i in 0..places.size {
    every j in 0..i {
      places[i].pitch != places[j].pitch and places[i].booking_id != places[j].booking_id
    }
  }

  for i, place in places {
    if places[..i].any(
      other => other.pitch == place.pitch or other.booking_id == place.booking_id
    ) {
      return false
    }
  }

  true
}

pub fn is_current(place: Place, booking: Booking, friday: Friday) -> Bool {
  booking.friday == friday
    and booking.status is :booked
    and booking.revision == place.revision
    and (booking.pin is none or booking.pin == place.pitch)
}

// This covers answers too, since they can't change without their booking's revision.
pub fn past_is_fixed(before: State, after: State, tx: Tx) -> Bool {
  after.plans.all_changes(before.plans, (friday, _, _) => not season.is_over(friday, tx.now))
    and after.bookings.all_changes(before.bookings, (_, old_row, new_row) => {
      friday = old_row?.friday else new_row?.friday else return true
      not season.is_over(friday, tx.now)
    })
}

// The guest book lists every saved booking. So from Saturday on, nobody removes one that's booked,
// and only the farm can mark it as canceled.
pub fn begun_stays_are_kept(before: State, after: State, tx: Tx) -> Bool {
  after.bookings.all_changes(before.bookings, (_, old_row, new_row) => {
    was = old_row else return true
    if was.status is not :booked or not season.has_reached_saturday(was.friday, tx.now) {
      return true
    }

    new_row is some(kept) and (kept.status is :booked or is_by_staff(tx))
  })
}

// Only a new pin, a new promise or a pitch that loses something can leave a weekend unable to keep
// them all.
pub fn promises_can_be_kept(before: State, after: State, now: Moment) -> Bool {
  field_allows = loses_no_feature(before, after) or feasibility.first_broken(after, now) is none
  field_allows and after.bookings.all_changes(before.bookings, (_, old_row, new_row) => {
    booking = new_row else return true
    asks_nothing_new(old_row, booking) or feasibility.can_keep(after, booking.friday)
  })
}

pub fn loses_no_feature(before: State, after: State) -> Bool {
  before.features.all(item => after.features.has(item))
}

pub fn asks_nothing_new(old_row: Booking?, booking: Booking) -> Bool {
  (old_row is none or old_row?.friday == booking.friday)
    and (booking.pin is none or booking.pin == old_row?.pin)
    and has_no_new_promise(old_row, booking)
}

// What `promises_can_be_kept` is for, said of every weekend and not just those that it tests.
pub spec fn weekends_stay_keepable(before: State, after: State, now: Moment) -> Bool {
  every friday: Friday {
    if feasibility.is_keepable(before, friday) and not season.is_over(friday, now) {
      feasibility.is_keepable(after, friday)
    }
  }
}

// No change makes a promise of something that isn't ticked, or keeps one whose need it unticks.
pub spec fn only_needs_are_promised(before: State, after: State) -> Bool {
  every id: Text {
    every need: Feature {
      if after.is_promised(id, need) and not after.has_ticked(id, need) {
        before.is_promised(id, need) and not before.has_ticked(id, need)
      }
    }
  }
}

pub fn never_overbooked(before: State, after: State) -> Bool {
  after.bookings.all_new_values(
    before.bookings,
    booking => (booking.friday, booking.status),
    ((friday, status)) => {
      status is not :booked or after.booked_count(friday) <= pitch_count
    },
  )
}
