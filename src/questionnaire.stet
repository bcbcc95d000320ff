// Reading and saving one party's answers.
import calls { Edit }
import server/backend { Tx, User }
import server/private_rows { Private }
import ../share/answers { Answers }
import ./access
import ./season
import ./state { State }

// Gives none if the party hasn't answered yet.
export query saved(user: User, db: State, id: Text) -> Answers? {
  _ = access.booking_to_answer(db, user, id)
  access.answers_of(db, user, id)
}

// allow(mass-assignment): A party is meant to set every part of its answers.
export mutation save(
  user: User,
  edit db: State,
  edit tx: Tx,
  id: Text,
  change: Edit<Answers>,
) -> Answers {
  var booking = access.booking_to_answer(db, user, id)
  season.check_not_over(booking.friday, tx.now)
  if booking.status is :canceled { fail calls.invalid("The farm has canceled this booking.") }

  earlier = access.answers_of(db, user, id)
  latest = change.over(earlier else Answers {}).tidied()

  // Saving the same answers again mustn't stop the farmer from confirming.
  if earlier != latest {
    booking.revision += 1
    db.answers.put(id, Private(booking.owner(), latest))
    db.bookings.put(id, booking)
  }

  latest
}
