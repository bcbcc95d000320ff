// Turns a weekend's bookings into a suggestion, with what the farmer needs to judge it.
import server/backend { Staff, User }
import ../share/answers { Answers }
import ../share/calendar { Friday }
import ../share/pitches { Border, Pitch, all_pitches }
import ./access
import ./arranging { Clash, Party }
import ./state { Booking, State }

// What pinning a party to `pitch` would lead to. That's none if another party is pinned there.
pub data Choice { key pitch: Pitch, fewest_clashes: Int? }

// A party on the pitch that's suggested for it.
pub data Spot { key id: Text, name: Text, pitch: Pitch, is_pinned: Bool, choices: List<Choice> }

// A clash's parties go by their place in `spots`.
pub data Suggestion {
  spots: List<Spot>,
  clashes: List<Clash>,
  arrangements_tried: Int,
  fewest_if_unpinned: Int?,
}

pub fn suggestion(db: State, staff: Staff, friday: Friday) -> Suggestion {
  booked = access.booked_on(db, staff, friday)
  parties = booked.map(((id, booking)) => party_for(db, staff, id, booking))
  best = best_arrangement(db.borders, parties)
  Suggestion {
    spots: List.filled_by(booked.size, i => {
      (id, booking) = booked[i]
      choices = pin_choices(db.borders, parties, i)
      Spot { id, name: booking.name, pitch: best[i], is_pinned: booking.pin is not none, choices }
    }),
    clashes: arranging.clashes(db.borders, parties, best),
    arrangements_tried: arranging.allowed_arrangements(parties).size,
    fewest_if_unpinned: fewest_clashes(db.borders, parties.map(it => Party { ..it, pin: none })),
  }
}

fn party_for(db: State, staff: Staff, id: Str, booking: Booking) -> Party {
  Party {
    answers: access.answers_of(db, User.of_staff(staff), id) else Answers {},
    pin: booking.pin,
  }
}

fn pin_choices(borders: [Border], parties: [Party], place: Size) -> List<Choice> {
  all_pitches.map(pitch => {
    var repinned = parties.list()
    repinned[place].pin = pitch
    Choice { pitch, fewest_clashes: fewest_clashes(borders, repinned) }
  })
}

fn fewest_clashes(borders: [Border], parties: [Party]) -> Int? {
  arranging.suggest(borders, parties).map(best => arranging.clashes(borders, parties, best).size)
}

fn best_arrangement(borders: [Border], parties: [Party]) -> List<Pitch> {
  arranging.suggest(borders, parties)
    else panic("at most five are booked, and no two pins share a pitch")
}
