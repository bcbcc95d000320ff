// The weekends, as the farm sees them.
import server/backend { Now, Staff, User }
import ../share/answers { Answers }
import ../share/calendar { Friday }
import ./access
import ./field { Ground }
import ./planning { Progress, Suggestion }
import ./season
import ./state { Booking, State, Status }
import ./stays

pub data Party {
  key id: Text,
  name: Text,
  status: Status,
  has_account: Bool,
  answers: Answers?,
  confirmed_pitch: Text?,
}

// `parties` are booked, and `requests` have only asked. Both are in the order that they came.
pub data Weekend {
  friday: Friday,
  is_over: Bool,
  parties: List<Party>,
  requests: List<Party>,
  ground: Ground,
  suggestion: Suggestion,
}

// This is one query so that the answers on the screen are always those behind its suggestion.
export query one(staff: Staff, db: State, now: Now, friday: Friday) -> Weekend {
  claim succeeds and result.friday == friday and result.ground.borders == db.borders
  claim succeeds and result.suggestion == planning.suggestion(db, staff, friday)
  claim succeeds and result.parties.size == result.suggestion.spots.size
  claim succeeds and every i, party in result.parties {
    party.id == result.suggestion.spots[i].id and party.answers == db.saved_answers(party.id)
  }

  Weekend {
    friday,
    is_over: season.is_over(friday, now),
    parties: access.booked_on(db, staff, friday).map(((id, it)) => describe(db, staff, id, it)),
    requests: access.requests_on(db, staff, friday).map(((id, it)) => describe(db, staff, id, it)),
    ground: field.ground(staff, db),
    suggestion: planning.suggestion(db, staff, friday),
  }
}

fn describe(db: State, staff: Staff, id: Str, booking: Booking) -> Party {
  Party {
    id,
    name: booking.name,
    status: booking.status,
    has_account: booking.camper_id is not none,
    answers: access.answers_of(db, User.of_staff(staff), id),
    confirmed_pitch: stays.own_pitch(db, id, booking)?.sign.name,
  }
}

pub data Overview {
  key friday: Friday,
  booked: Int,
  answered: Int,
  requests: Int,
  progress: Progress,
}

const always_listed = 6

// The next few weekends, and any later one that someone has booked or asked for.
export query coming(staff: Staff, db: State, now: Now) -> List<Overview> {
  var listed = List<Overview>()
  for week, friday in season.open_weekends(now) {
    weekend = overview(db, staff, friday)
    if week < always_listed or weekend.booked > 0 or weekend.requests > 0 { listed.push(weekend) }
  }

  listed
}

fn overview(db: State, staff: Staff, friday: Friday) -> Overview {
  booked = access.booked_on(db, staff, friday)
  Overview {
    friday,
    booked: booked.size,
    answered: booked.count(((id, _)) => db.answers.has(id)),
    requests: access.requests_on(db, staff, friday).size,
    progress: planning.progress(db, friday, planning.suggested_plan(db, staff, friday)),
  }
}
