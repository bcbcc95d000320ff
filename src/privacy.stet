// Proves that no reply tells a camper about another party. Each function makes one call on any two
// States that hold the same for that camper, however else they differ, and compares the outcomes.
// Nothing runs this code. If you add an export that a camper can call, add a function for it here.
// A test in access.tests fails until the export is listed there.
import calls { CallError, Edit, Seen }
import error
import server/backend { Now, Tx, User }
import ../share/answers { Answers }
import ../share/calendar { Friday }
import ./account
import ./questionnaire
import ./roles { Role }
import ./state { PartyName, State }
import ./stays { Stay }
import ./validity

// All that a camper may learn of, apart from a warning that their pitch may change.
spec fn are_alike_for(camper: User, a: State, b: State) -> Bool {
  camper.role < Role.helper.rank()
    and a.names.row(camper.id) == b.names.row(camper.id)
    and identical(a.signs, b.signs)
    and has_stays_of(camper, a, b)
    and has_stays_of(camper, b, a)
}

// Each of the camper's bookings in `a` is in `b` too, though it may be pinned differently.
spec fn has_stays_of(camper: User, a: State, b: State) -> Bool {
  every id: Text {
    if a.bookings.row(id) is some(in_a) and in_a.camper_id == camper.id {
      b.bookings.row(id) is some(in_b)
        and (in_a.camper_id, in_a.friday, in_a.name, in_a.status, in_a.revision)
          == (in_b.camper_id, in_b.friday, in_b.name, in_b.status, in_b.revision)
        and in_a.promises == in_b.promises
        and a.answers.row(id) == b.answers.row(id)
        and a.confirmed_place(id, in_a)?.pitch == b.confirmed_place(id, in_b)?.pitch
    }
  }
}

// Whether each of their stays has that warning is all that they may learn of what pitches have. It
// follows from the stay and the field, which only the farmer changes, so it carries nothing else.
spec fn are_warned_alike(camper: User, a: State, b: State, now: Moment) -> Bool {
  every id: Text {
    if a.bookings.row(id)?.camper_id == camper.id {
      stays.is_owed_warning(a, id, now) == stays.is_owed_warning(b, id, now)
    }
  }
}

// A refusal can give something away too, so it's compared like a reply.
type Outcome<T> = replied(T) | refused(CallError) | failed(error.Error)

fn outcome<T>(call: fn() -> T fails CallError | error.Error) -> Outcome<T> {
  reply = call() catch failure {
    return match failure {
      CallError(refusal) => :refused(refusal)
      error.Error(cause) => :failed(cause)
    }
  }

  :replied(reply)
}

// ## Queries

pub fn me_is_private(camper: User, a: State, b: State) -> ProofOnly<Bool> fails nothing {
  proved require are_alike_for(camper, a, b)
  claim result

  in_a = outcome(() => account.me(camper, a))
  in_b = outcome(() => account.me(camper, b))
  proof_only(identical(in_a, in_b))
}

pub fn mine_is_private(camper: User, a: State, b: State, now: Now) -> ProofOnly<Bool>
    fails nothing {
  proved require are_alike_for(camper, a, b) and are_warned_alike(camper, a, b, now)
  claim result

  in_a = outcome(() => stays.mine(camper, a, now))
  in_b = outcome(() => stays.mine(camper, b, now))
  if in_a is :replied(listed_in_a) and in_b is :replied(listed_in_b) {
    prove every stay in listed_in_a { listed_in_b.has(stay) }
    prove every stay in listed_in_b { listed_in_a.has(stay) }
    proof same_members_sorted(listed_in_a, listed_in_b, stays.comes_before)
  }

  proof_only(identical(in_a, in_b))
}

pub fn one_is_private(camper: User, a: State, b: State, now: Now, id: Text) -> ProofOnly<Bool>
    fails nothing {
  proved require are_alike_for(camper, a, b) and are_warned_alike(camper, a, b, now)
  claim result

  in_a = outcome(() => stays.one(camper, a, now, id))
  in_b = outcome(() => stays.one(camper, b, now, id))
  proof_only(identical(in_a, in_b))
}

pub fn saved_is_private(camper: User, a: State, b: State, id: Text) -> ProofOnly<Bool>
    fails nothing {
  proved require are_alike_for(camper, a, b)
  claim result

  in_a = outcome(() => questionnaire.saved(camper, a, id))
  in_b = outcome(() => questionnaire.saved(camper, b, id))
  proof_only(identical(in_a, in_b))
}

// ## Mutations

// These also leave the two States alike, so they copy nothing to where a later reply could show it.

pub data World { db: State, tx: Tx }

pub fn ask_is_private(
  camper: User,
  edit a: World,
  edit b: World,
  friday: Friday,
  name: PartyName,
) -> ProofOnly<Bool> fails nothing {
  proved require are_alike_for(camper, a.db, b.db) and identical(a.tx, b.tx)

  // Otherwise the new booking could find someone's old answers under its id.
  proved require validity.answers_have_bookings(a.db) and validity.answers_have_bookings(b.db)
  claim result

  in_a = outcome(() => stays.ask(camper, edit a.db, edit a.tx, friday, name))
  in_b = outcome(() => stays.ask(camper, edit b.db, edit b.tx, friday, name))
  proof_only(identical(in_a, in_b) and are_alike_for(camper, a.db, b.db))
}

pub fn withdraw_is_private(
  camper: User,
  edit a: World,
  edit b: World,
  seen: Seen<Stay>,
) -> ProofOnly<Bool> fails nothing {
  proved require are_alike_for(camper, a.db, b.db) and identical(a.tx, b.tx)
  proved require are_warned_alike(camper, a.db, b.db, a.tx.now)
  claim result

  in_a = outcome(() => stays.withdraw(camper, edit a.db, edit a.tx, seen))
  in_b = outcome(() => stays.withdraw(camper, edit b.db, edit b.tx, seen))
  proof_only(identical(in_a, in_b) and are_alike_for(camper, a.db, b.db))
}

pub fn save_is_private(
  camper: User,
  edit a: World,
  edit b: World,
  id: Text,
  change: Edit<Answers>,
) -> ProofOnly<Bool> fails nothing {
  proved require are_alike_for(camper, a.db, b.db) and identical(a.tx, b.tx)
  claim result

  in_a = outcome(() => questionnaire.save(camper, edit a.db, edit a.tx, id, change))
  in_b = outcome(() => questionnaire.save(camper, edit b.db, edit b.tx, id, change))
  proof_only(identical(in_a, in_b) and are_alike_for(camper, a.db, b.db))
}
