// What each rule in `State.rules` means. They compare the State before and after one change.
import server/saved_state { Tx }
import ./roles { Role }
import ./season
import ./state { State }

fn is_by_staff(tx: Tx) -> Bool { tx.role >= Role.helper.rank() }

pub fn only_own_name(before: State, after: State, tx: Tx) -> Bool {
  is_by_staff(tx) or after.names.all_changes(before.names, (id, _, _) => id == tx.user_id)
}

pub fn only_own_bookings(before: State, after: State, tx: Tx) -> Bool {
  is_by_staff(tx) or after.bookings.all_changes(before.bookings, (_, was, now) => {
    (was is none or was?.camper_id == tx.user_id) and (now is none or now?.camper_id == tx.user_id)
  })
}

pub fn only_staff_decide(before: State, after: State, tx: Tx) -> Bool {
  is_by_staff(tx) or after.bookings.all_changes(before.bookings, (_, was, now) => {
    booking = now else return true
    booking.status == (was?.status else :asked)
  })
}

pub fn bookings_stay_put(before: State, after: State) -> Bool {
  after.bookings.all_changes(before.bookings, (_, was, now) => {
    was is none or now is none or (was?.friday == now?.friday and was?.camper_id == now?.camper_id)
  })
}

pub fn past_is_fixed(before: State, after: State, tx: Tx) -> Bool {
  after.bookings.all_changes(before.bookings, (_, was, now) => {
    friday = was?.friday else now?.friday else return true
    not season.is_over(friday, tx.now)
  })
}
