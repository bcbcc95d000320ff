// Turns a weekend's bookings into a suggestion, with what the farmer needs to judge it.
import server/backend { Staff, User }
import ../share/answers { Answers }
import ../share/calendar { Friday }
import ../share/pitches { Border, Pitch }
import ./access
import ./arranging { Clash, Party }
import ./state { Booking, State }

// A party on the pitch that's suggested for it.
pub data Spot { key id: Text, name: Text, pitch: Pitch }

// A clash's parties go by their place in `spots`.
pub data Suggestion { spots: List<Spot>, clashes: List<Clash>, arrangements_tried: Int }

pub fn suggestion(db: State, staff: Staff, friday: Friday) -> Suggestion {
  booked = access.booked_on(db, staff, friday)
  parties = booked.map(((id, _)) => party_for(db, staff, id))
  best = best_arrangement(db.borders, parties)
  Suggestion {
    spots: List.filled_by(booked.size, i => Spot {
      id: booked[i].0,
      name: booked[i].1.name,
      pitch: best[i],
    }),
    clashes: arranging.clashes(db.borders, parties, best),
    arrangements_tried: arranging.allowed_arrangements(parties).size,
  }
}

fn party_for(db: State, staff: Staff, id: Str) -> Party {
  Party { answers: access.answers_of(db, User.of_staff(staff), id) else Answers {} }
}

fn best_arrangement(borders: [Border], parties: [Party]) -> List<Pitch> {
  arranging.suggest(borders, parties)
    else panic("at most five are booked, and no two pins share a pitch")
}
