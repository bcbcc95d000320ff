// The weekends, as the farm sees them.
import server/backend { Now, Staff, User }
import ../share/answers { Answers }
import ../share/calendar { Friday }
import ./access
import ./season
import ./state { State, Status }

pub data Party { key id: Text, name: Text, status: Status, has_account: Bool, answers: Answers? }

// `parties` are booked, and `requests` have only asked. Both are in the order that they came.
pub data Weekend { key friday: Friday, is_over: Bool, parties: List<Party>, requests: List<Party> }

fn describe(db: State, staff: Staff, friday: Friday, now: Moment) -> Weekend {
  everyone = access.bookings_on(db, staff, friday).map(((id, booking)) => Party {
    id,
    name: booking.name,
    status: booking.status,
    has_account: booking.camper_id is not none,
    answers: access.answers_of(db, User.of_staff(staff), id),
  })

  Weekend {
    friday,
    is_over: season.is_over(friday, now),
    parties: everyone.filter(party => party.status is :booked),
    requests: everyone.filter(party => party.status is :asked),
  }
}

export query one(staff: Staff, db: State, now: Now, friday: Friday) -> Weekend {
  describe(db, staff, friday, now)
}

const always_listed = 6

// The next few weekends, and any later one that someone has booked or asked for.
export query coming(staff: Staff, db: State, now: Now) -> List<Weekend> {
  var listed = List<Weekend>()
  for week, friday in season.open_weekends(now) {
    weekend = describe(db, staff, friday, now)
    if week < always_listed or weekend.parties.size + weekend.requests.size > 0 {
      listed.push(weekend)
    }
  }

  listed
}
