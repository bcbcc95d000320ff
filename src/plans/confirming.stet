// Confirming the suggestion, which gives each party its pitch.
part of plans

import calls { Seen }
import server/backend { Staff, Tx }
import ../../share/calendar { Friday }
import ../../share/features { Feature, pitch_has }
import ../../share/pitches { Pitch }
import ../season
import ../state { Plan, State }
import ../stay_mail
import ../suggestions

// allow(mass-assignment): `seen` is only compared with the server's own suggestion.
export mutation confirm(
  staff: Staff,
  edit db: State,
  edit tx: Tx,
  friday: Friday,
  seen: Seen<Plan>,
) {
  // What's saved is what was shown, and nobody's answers have changed since.
  claim if succeeds { db.plans.row(friday) == seen.value }
  claim if succeeds {
    every place in seen.value.places {
      db.bookings.row(place.booking_id)?.revision == place.revision
    }
  }

  // No pitch is given twice, and no party is given two.
  claim if succeeds {
    seen.value.places.all_distinct(place => place.pitch)
      and seen.value.places.all_distinct(place => place.booking_id)
  }

  // Nobody is given a pitch that lacks something that they've been promised.
  claim if succeeds {
    every place in seen.value.places {
      every need: Feature {
        if db.is_promised(place.booking_id, need) { pitch_has(db.features, place.pitch, need) }
      }
    }
  }

  // The plan that's shown now is always accepted, unless it's empty or its weekend is over.
  claim succeeds
    == (not season.is_over(friday, old tx.now)
      and not seen.value.places.is_empty()
      and seen.value == suggestions.suggested_plan(old db, staff, friday))

  // Each party gets the pitch that the farmer saw it on, and no other weekend is touched.
  claim if succeeds {
    every place in seen.value.places {
      every pitch: Pitch {
        db.is_confirmed_on(place.booking_id, pitch) == (pitch == place.pitch)
      }
    }
  }

  claim every other: Friday {
    other == friday or db.plans.row(other) == (old db).plans.row(other)
  }

  claim identical(db, State { ..old db, plans: db.plans })

  season.check_not_over(friday, tx.now)
  plan = suggestions.suggested_plan(db, staff, friday)
    else fail calls.invalid("No plan keeps all of that weekend's pins and promises.")
  seen.check_unchanged(
    plan,
    message: "{what_changed(db, seen.value, plan)} after this plan was shown. Look it over again.",
  )
  if plan.places.is_empty() { fail calls.invalid("Nobody is booked for that weekend.") }
  mail_new_pitches(db, edit tx, plan)
  db.plans.put(friday, plan)
}

fn mail_new_pitches(db: State, edit tx: Tx, plan: Plan) {
  for place in plan.places {
    id = place.booking_id
    if db.bookings.get(id) is some(booking)
        and db.confirmed_place(id, booking)?.pitch != place.pitch {
      stay_mail.queue(edit tx, id, booking)
    }
  }
}

fn what_changed(db: State, shown: Plan, current: Plan) -> Text {
  for place in shown.places {
    if db.bookings.get(place.booking_id) is some(booking) and booking.revision != place.revision {
      return "{booking.name} changed their answers"
    }
  }

  if shown.places.map(it => it.booking_id) != current.places.map(it => it.booking_id) {
    return "The bookings changed"
  }

  if shown.borders != current.borders { "The field changed" } else { "The suggestion changed" }
}
