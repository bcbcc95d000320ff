// The weekends, as the farm sees them.
import server/backend { Now, Staff, User }
import ../share/answers { Answers }
import ../share/calendar { Friday }
import ../share/features { Feature }
import ./access
import ./feasibility
import ./field { Ground }
import ./season
import ./state { Booking, State, Status }
import ./stays
import ./suggestions { Progress, Suggestion }

// What the farm is shown of a party. `could_promise_all` is none unless this is a request with
// needs, for a weekend that isn't over.
pub data PartyDetails {
  key id: Text,
  name: Text,
  status: Status,
  has_account: Bool,
  answers: Answers?,
  promises: List<Feature>,
  could_promise_all: Bool?,
  confirmed_pitch: Text?,
}

// `parties` are booked, and `requests` have only asked. Both are in the order that they came.
// A weekend that's over has no suggestion, since today's field may not be the one that it had.
pub data Weekend {
  friday: Friday,
  is_over: Bool,
  parties: List<PartyDetails>,
  requests: List<PartyDetails>,
  ground: Ground,
  suggestion: Suggestion?,
}

// This is one query so that the answers on the screen are always those behind its suggestion.
export query one(staff: Staff, db: State, now: Now, friday: Friday) -> Weekend {
  claim succeeds and result.friday == friday and result.ground.borders == db.borders
  claim succeeds
    and (result.suggestion is none)
      == (season.is_over(friday, now) or suggestions.suggested_plan(db, staff, friday) is none)
  claim succeeds
    and if result.suggestion is some(shown) {
      suggestions.suggested_plan(db, staff, friday) is some(plan)
        and shown == suggestions.suggestion(db, staff, friday, plan)
        and result.parties.size == shown.spots.size
        and every i, party in result.parties { party.id == shown.spots[i].id }
    }

  claim succeeds
    and if access.is_staff(User.of_staff(staff)) {
      every party in result.parties { party.answers == db.saved_answers(party.id) }
    }

  claim succeeds
    and every party in result.parties { db.bookings.row(party.id)?.promises == party.promises }

  is_over = season.is_over(friday, now)
  suggested = if is_over { none } else { suggestions.suggested_plan(db, staff, friday) }
  Weekend {
    friday,
    is_over,
    parties: access.booked_on(db, staff, friday).map(((id, it)) => describe(db, staff, id, it)),
    requests: access.requests_on(db, staff, friday).map(((id, it)) => {
      var party = describe(db, staff, id, it)
      if not is_over and party.answers is some(answers) and not answers.needs.is_empty() {
        party.could_promise_all = feasibility.could_add(db, friday, answers.needs)
      }

      party
    }),
    ground: field.ground(staff, db),
    suggestion: suggested.map(plan => suggestions.suggestion(db, staff, friday, plan)),
  }
}

fn describe(db: State, staff: Staff, id: Str, booking: Booking) -> PartyDetails {
  PartyDetails {
    id,
    name: booking.name,
    status: booking.status,
    has_account: booking.camper_id is not none,
    answers: access.answers_of(db, User.of_staff(staff), id),
    promises: booking.promises,
    could_promise_all: none,
    confirmed_pitch: stays.own_pitch(db, id, booking)?.sign.name,
  }
}

pub data Overview {
  key friday: Friday,
  booked: Int,
  answered: Int,
  requests: Int,
  progress: Progress,
}

const always_listed = 6

// The next few weekends, and any later one that someone has booked or asked for.
export query coming(staff: Staff, db: State, now: Now) -> List<Overview> {
  var listed = List<Overview>()
  for week, friday in season.open_weekends(now) {
    weekend = overview(db, staff, friday)
    if week < always_listed or weekend.booked > 0 or weekend.requests > 0 { listed.push(weekend) }
  }

  listed
}

fn overview(db: State, staff: Staff, friday: Friday) -> Overview {
  booked = access.booked_on(db, staff, friday)
  Overview {
    friday,
    booked: booked.size,
    answered: booked.count(((id, _)) => db.answers.has(id)),
    requests: access.requests_on(db, staff, friday).size,
    progress: match suggestions.suggested_plan(db, staff, friday) {
      some(plan) => suggestions.progress(db, friday, plan)

      // The field was changed once this weekend was over, and then the clock was set back.
      none => :outdated
    },
  }
}
