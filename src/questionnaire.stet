// Reading and saving one party's answers.
import calls { Edit }
import server/backend { Tx, User }
import server/private_rows { Private }
import ../share/answers { Answers, Thing }
import ../share/features { Feature }
import ./access
import ./roles { Role }
import ./season
import ./state { State }
import ./validity { is_valid }

// A camper answers for themselves, and the farm for a party with no account.
spec fn answers_for(db: State, user: User, id: Str) -> Bool {
  booking = db.bookings.row(id) else return false
  if booking.camper_id is none {
    user.role >= Role.helper.rank()
  } else {
    booking.camper_id == user.id
  }
}

spec fn is_open(db: State, id: Str, now: Moment) -> Bool {
  booking = db.bookings.row(id) else return false
  booking.status is not :canceled and not season.is_over(booking.friday, now)
}

spec fn say_the_same(a: Answers, b: Answers) -> Bool {
  same_needs = every need: Feature { a.needs.has(need) == b.needs.has(need) }
  same_needs and a.note == b.note and every thing: Thing {
    a.brings.has(thing) == b.brings.has(thing) and a.minds.has(thing) == b.minds.has(thing)
  }
}

// Gives none if the party hasn't answered yet.
export query saved(user: User, db: State, id: Text) -> Answers? {
  claim succeeds == answers_for(db, user, id)
  claim if succeeds { result == access.answers_of(db, user, id) }
  claim if succeeds and is_valid(db) { result == db.saved_answers(id) }

  _ = access.booking_to_answer(db, user, id)
  access.answers_of(db, user, id)
}

// allow(mass-assignment): A party is meant to set every part of its answers.
export mutation save(
  user: User,
  edit db: State,
  edit tx: Tx,
  id: Text,
  change: Edit<Answers>,
) -> Answers {
  spec shown = access.answers_of(old db, user, id) else Answers {}

  // `over` gives what was sent, unless the form was out of date.
  claim succeeds
    == (answers_for(old db, user, id)
      and is_open(old db, id, old tx.now)
      and change.over(shown) returns _)
  claim if succeeds { say_the_same(result, change.over(shown)) }
  claim if succeeds {
    db.saved_answers(id) == result and saved(user, db, id) == result
  }

  claim if succeeds and access.answers_of(old db, user, id) == result { identical(db, old db) }
  claim every other: Text {
    other == id
      or (db.saved_answers(other) == (old db).saved_answers(other)
        and db.bookings.row(other) == (old db).bookings.row(other))
  }

  // A promise lasts for as long as its need stays ticked, and saving answers never makes one.
  claim every need: Feature {
    if succeeds and result.needs.has(need) {
      db.is_promised(id, need) == (old db).is_promised(id, need)
    }
  }

  var booking = access.booking_to_answer(db, user, id)
  season.check_not_over(booking.friday, tx.now)
  if booking.status is :canceled { fail calls.invalid("The farm has canceled this booking.") }

  earlier = access.answers_of(db, user, id)
  latest = change.over(earlier else Answers {}).tidied()

  // Saving the same answers again mustn't stop the farmer from confirming.
  if earlier != latest {
    booking.revision += 1
    booking.promises.retain(promise => latest.needs.has(promise))
    db.answers.put(id, Private(booking.owner(), latest))
    db.bookings.put(id, booking)
  }

  latest
}
