// Turns a weekend's bookings into a suggestion, with what the farmer needs to judge it.
import server/backend { Staff, User }
import ../share/answers { Answers }
import ../share/calendar { Friday }
import ../share/features { Feature, has_all, lacking, pitch_has }
import ../share/pitches { Pitch, all_pitches }
import ./access
import ./feasibility
import ./feasibility_proofs
import ./pitch_search { Clash, Party }
import ./rules
import ./state { Booking, Place, Plan, State }
import ./validity { is_valid }

// What pinning a party to `pitch` would lead to. That's none if the pin would be refused.
pub data Choice { key pitch: Pitch, fewest_clashes: Int? }

// A need that could be promised, and what that would lead to.
pub data Offer { need: Feature, fewest_clashes: Int }

// A party on the pitch that's suggested for it. `confirmed` is the one that it has been told of,
// and `confirmed_lacks` are the promises that this one doesn't keep.
pub data Spot {
  key id: Text,
  name: Text,
  pitch: Pitch,
  is_pinned: Bool,
  has_promises: Bool,
  choices: List<Choice>,
  offers: List<Offer>,
  unmet_needs: List<Feature>,
  confirmed: Pitch?,
  confirmed_lacks: List<Feature>,
  has_new_answers: Bool,
}

// `outdated` means that a plan was confirmed, but is no longer the one that's suggested.
pub type Progress = unconfirmed | confirmed | outdated

// A clash's parties go by their place in `spots`. `fewest_if_kept` is what pinning everyone to
// their confirmed pitch would lead to, and is none if that would be refused.
pub data Suggestion {
  plan: Plan,
  progress: Progress,
  spots: List<Spot>,
  clashes: List<Clash>,
  arrangements_tried: Int,
  fewest_if_unpinned: Int?,
  fewest_if_kept: Int?,
  has_new_borders: Bool,
}

// A party as the tables have it. One that hasn't answered brings, minds and needs nothing.
spec fn saved_party(db: State, id: Str) -> Party {
  booking = db.bookings.row(id) else return Party {}
  Party {
    answers: db.saved_answers(id) else Answers {},
    pin: booking.pin,
    promises: booking.promises,
    confirmed: db.confirmed_place(id, booking)?.pitch,
  }
}

spec fn parties_in(db: State, plan: Plan) -> [Party] {
  plan.places.map(place => saved_party(db, place.booking_id))
}

spec fn pitches_in(plan: Plan) -> [Pitch] { plan.places.map(place => place.pitch) }

// Gives none only if no arrangement keeps the weekend's pins and promises.
pub fn suggested_plan(db: State, staff: Staff, friday: Friday) -> Plan? {
  claim if is_valid(db) and feasibility.is_keepable(db, friday) { result is not none }
  claim if result is some(plan) {
    plan.borders == db.borders
      and plan.places.size == db.booked_count(friday)
      and rules.are_one_to_one(plan.places)
  }

  claim if result is some(plan) {
    every place in plan.places {
      db.bookings.row(place.booking_id) is some(booking)
        and rules.is_current(place, booking, friday)
        and has_all(db.features, place.pitch, booking.promises)
    }
  }

  // Nobody who is booked is left without a pitch.
  claim every id: Text {
    if result is some(plan) and db.is_booked(id, friday) {
      any place in plan.places { place.booking_id == id }
    }
  }

  claim if result is some(plan) {
    every i, (id, _) in access.booked_on(db, staff, friday) { plan.places[i].booking_id == id }
  }

  claim if result is some(plan) {
    pitch_search.is_best(db.borders, db.features, parties_in(db, plan), pitches_in(plan))
  }

  booked = access.booked_on(db, staff, friday)
  parties = parties_for(db, staff, booked)
  proof feasibility_proofs.placed_if_keepable(db, friday, booked, parties)
  best = try pitch_search.suggest(db.borders, db.features, parties)
  places = List.filled_by(booked.size, i => {
    (booking_id, booking) = booked[i]
    Place { booking_id, revision: booking.revision, pitch: best[i] }
  })

  Plan { borders: db.borders, places }
}

pub fn progress(db: State, friday: Friday, suggested: Plan) -> Progress {
  claim (result is :unconfirmed) == (db.plans.row(friday) is none)
  claim if db.plans.row(friday) == suggested { result is :confirmed }
  claim if result is :confirmed {
    db.plans.row(friday) is some(plan)
      and plan.borders == suggested.borders
      and every place in suggested.places { plan.places.has(place) }
  }

  claim every place in suggested.places {
    if result is :confirmed and db.is_booked(place.booking_id, friday) {
      db.is_confirmed_on(place.booking_id, place.pitch)
    }
  }

  saved = db.plans.get(friday) else return :unconfirmed
  still_stands =
    saved.borders == suggested.borders and suggested.places.all(it => saved.places.has(it))
  if still_stands { :confirmed } else { :outdated }
}

spec fn shows(db: State, spot: Spot, place: Place) -> Bool {
  booking = db.bookings.row(place.booking_id) else return false
  spot.id == place.booking_id
    and spot.pitch == place.pitch
    and spot.name == booking.name
    and spot.is_pinned == (booking.pin is not none)
}

pub fn suggestion(db: State, staff: Staff, friday: Friday, plan: Plan) -> Suggestion {
  proved require suggested_plan(db, staff, friday) == plan
  claim result.plan == plan

  // The farmer reads the spots and the clashes, but confirms the plan, so they have to agree.
  claim result.spots.size == result.plan.places.size
  claim every i, spot in result.spots { shows(db, spot, result.plan.places[i]) }
  claim result.clashes.all_distinct(clash => clash)
  claim every clash: Clash {
    result.clashes.has(clash) == pitch_search.is_clash(
      db.borders,
      parties_in(db, result.plan),
      pitches_in(result.plan),
      clash,
    )
  }

  // The needs that are listed as unmet are just those that each party's pitch doesn't have.
  claim every spot in result.spots {
    every need: Feature {
      spot.unmet_needs.has(need)
        == (db.has_ticked(spot.id, need) and not pitch_has(db.features, spot.pitch, need))
    }
  }

  // It's only called confirmed if each party has been given the pitch that the map shows.
  claim if result.progress is :confirmed {
    every spot in result.spots { db.is_confirmed_on(spot.id, spot.pitch) }
  }

  // Nor is it if the borders or anyone's answers have changed since, even if nobody would move.
  claim if result.progress is :confirmed {
    db.plans.row(friday) is some(saved)
      and saved.borders == db.borders
      and every spot in result.spots {
        any place in saved.places {
          place.booking_id == spot.id and place.revision == db.bookings.row(spot.id)?.revision
        }
      }
  }

  booked = access.booked_on(db, staff, friday)
  parties = parties_for(db, staff, booked)
  Suggestion {
    plan,
    progress: progress(db, friday, plan),
    spots: List.filled_by(booked.size, i => {
      spot_for(db, booked[i].1, plan.places[i], parties, i)
    }),
    clashes: pitch_search.clashes(db.borders, parties, plan.places.map(place => place.pitch)),
    arrangements_tried: pitch_search.allowed_arrangements(db.features, parties).size,
    fewest_if_unpinned: fewest_clashes(db, parties.map(it => Party { ..it, pin: none })),
    fewest_if_kept: fewest_clashes(db, parties.map(it => Party {
      ..it,
      pin: it.confirmed else it.pin,
    })),
    has_new_borders: db.plans.get(friday) is some(saved) and saved.borders != db.borders,
  }
}

fn parties_for(db: State, staff: Staff, booked: [(Text, Booking)]) -> List<Party> {
  // For anyone else, the other parties would seem not to have answered.
  require access.is_staff(User.of_staff(staff))
  claim result.size == booked.size
  claim every i, (id, booking) in booked {
    if db.bookings.row(id) == booking { result[i] == saved_party(db, id) }
  }

  booked.map(((id, booking)) => Party {
    answers: access.answers_of(db, User.of_staff(staff), id) else Answers {},
    pin: booking.pin,
    promises: booking.promises,
    confirmed: db.confirmed_place(id, booking)?.pitch,
  })
}

fn spot_for(db: State, booking: Booking, place: Place, parties: [Party], i: Size) -> Spot {
  confirmed = db.confirmed_place(place.booking_id, booking)
  Spot {
    id: place.booking_id,
    name: booking.name,
    pitch: place.pitch,
    is_pinned: booking.pin is not none,
    has_promises: not booking.promises.is_empty(),
    choices: pin_choices(db, parties, i),
    offers: promise_offers(db, parties, i),
    unmet_needs: lacking(db.features, place.pitch, parties[i].answers.needs),
    confirmed: confirmed?.pitch,
    confirmed_lacks: confirmed.map(it => lacking(db.features, it.pitch, booking.promises)) else [],
    has_new_answers: confirmed is some(earlier) and earlier.revision != booking.revision,
  }
}

fn pin_choices(db: State, parties: [Party], place: Size) -> List<Choice> {
  all_pitches.map(pitch => {
    var repinned = parties.list()
    repinned[place].pin = pitch
    Choice { pitch, fewest_clashes: fewest_clashes(db, repinned) }
  })
}

fn promise_offers(db: State, parties: [Party], place: Size) -> List<Offer> {
  party = parties[place]
  party.answers.needs.filter(need => not party.promises.has(need)).filter_map(need => {
    var promised = parties.list()
    promised[place].promises.push(need)
    Offer { need, fewest_clashes: try fewest_clashes(db, promised) }
  })
}

fn fewest_clashes(db: State, parties: [Party]) -> Int? {
  best = try pitch_search.suggest(db.borders, db.features, parties)
  pitch_search.clashes(db.borders, parties, best).size
}
