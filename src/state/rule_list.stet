// The rules that the store holds every change to. rules.stet says what each one means.
part of state

import server/saved_state
import ../feasibility
import ../roles { Role }
import ../rules
import ../validity { is_valid }

pub State is saved_state.Stored {
  keeps_members = true
  keeps_jobs = true
  staff_role = Role.helper.rank()  // The lowest rank for an export that takes `Staff`.

  // This runs after every change, whichever mutation, job or sign-up made it. If a rule is broken,
  // nothing is saved, and `stet prove` shows that none ever is.
  fn rules(before: State, after: State, edit tx: saved_state.Tx) {
    // A new table won't compile until it's listed here. Give it a rule too.
    State {
      names: _,
      invited_at: _,
      signs: _,
      borders: _,
      features: _,
      bookings: _,
      answers: _,
      plans: _,
    } = after

    own_name = tx.keeps_rule(
      "only staff can set someone else's name",
      rules.only_own_name(before, after, tx),
    )
    proved require own_name

    farm_invites = tx.keeps_rule(
      "only the farm invites, apart from a booked camper's renewal",
      rules.only_farm_invites(before, after, tx),
    )
    proved require farm_invites

    farmers_field = tx.keeps_rule(
      "only the farmer changes the field",
      rules.only_farmers_field(before, after, tx),
    )
    proved require farmers_field

    own_bookings = tx.keeps_rule(
      "a camper touches only their own bookings",
      rules.only_own_bookings(before, after, tx),
    )
    proved require own_bookings

    staff_decide =
      tx.keeps_rule("only the farm decides", rules.only_staff_decide(before, after, tx))
    proved require staff_decide

    not_moved = tx.keeps_rule(
      "a booking keeps its weekend and its camper",
      rules.bookings_keep_weekend_and_camper(before, after),
    )
    proved require not_moved

    decisions_stand =
      tx.keeps_rule("a booking isn't reopened", rules.decisions_stand(before, after))
    proved require decisions_stand

    one_place =
      tx.keeps_rule("no camper is given a second place", rules.one_place_each(before, after))
    proved require one_place

    not_repeated = tx.keeps_rule(
      "a camper's request or booking isn't repeated",
      rules.bookings_are_not_repeated(before, after),
    )
    proved require not_repeated

    own_answers =
      tx.keeps_rule("nobody answers for a camper", rules.only_own_answers(before, after, tx))
    proved require own_answers

    answers_follow = tx.keeps_rule(
      "answers belong with their booking",
      rules.answers_follow_bookings(before, after),
    )
    proved require answers_follow

    revised =
      tx.keeps_rule("new answers get a new revision", rules.answers_are_revised(before, after))
    proved require revised

    up_to_date =
      tx.keeps_rule("only a current plan is confirmed", rules.plans_are_current(before, after))
    proved require up_to_date

    saved_alone =
      tx.keeps_rule("a plan is confirmed by itself", rules.plans_are_saved_alone(before, after))
    proved require saved_alone

    past_is_fixed = tx.keeps_rule("a past weekend is fixed", rules.past_is_fixed(before, after, tx))
    proved require past_is_fixed

    stays_kept =
      tx.keeps_rule("a stay that has begun is kept", rules.begun_stays_are_kept(before, after, tx))
    proved require stays_kept

    all_keepable = tx.keeps_rule(
      "pins and promises can all be kept",
      rules.promises_can_be_kept(before, after, tx.now),
    )
    proved require all_keepable

    // These are proved but never run, since a rule can't try every weekend, or look inside answers.
    if not tx.skips_proof {
      proof feasibility.asking_no_more_is_safe(before, after)
      proved require rules.weekends_stay_keepable(before, after, tx.now)
      proved require rules.only_needs_are_promised(before, after)
    }
  }

  // These are proved too, and a new release tests them on the rows that it starts with.
  fn invariants(before: State, after: State, edit checks: saved_state.Checks) {
    has_room = checks.keeps_rule("no weekend is overbooked", rules.never_overbooked(before, after))
    proved require has_room

    // `before` is empty at a start, so that's when all the rows are tested. From there on, each
    // change is proved to keep them valid.
    starts_valid = before.bookings.size() > 0 or validity.all_rows_are_valid(after)
    checks.guard_rule("the saved rows are valid", starts_valid)
    proof validity.weekends_still_fit(before, after)
    proved require if is_valid(before) and starts_valid and checks.have_passed() { is_valid(after) }
  }
}
