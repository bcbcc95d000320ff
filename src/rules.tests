// These tests break each rule on purpose. The mutations never do, so nothing else would notice if
// a rule were weakened or removed.
import server/private_rows { Private }
import ../share/answers { Answers }
import ../share/features { PitchFeature }
import ../share/pitches { Border, all_pitches }
import ./helpers { march_12, march_5 }
import ./state { Plan, Sign, Status }
import ./validity

fn booking_for(camper_id: Text?, status: Status = :asked) -> Booking {
  Booking { friday: march_5, name: "A party", camper_id, status }
}

// Ann is booked, Bo has asked, and Flo has asked and answered. Each booking has its camper's name
// as its id.
fn sample_state() -> State {
  var db = State {}
  db.bookings.insert("ann", booking_for("ann", :booked))
  db.bookings.insert("bo", booking_for("bo"))
  db.bookings.insert("flo", Booking { ..booking_for("flo"), revision: 1 })
  db.answers.insert("flo", Private("flo", Answers {}))
  db
}

// Returns the rule that this edit of the sample breaks, if any. "farmer" and "helper" have those
// roles, and everyone else is a camper.
fn broken_by(
  user_id: Str,
  now: Moment = march_5.start_of_day(),
  make_edit: fn(edit State),
) -> Text? {
  broken_from(sample_state(), user_id, now, make_edit)
}

fn broken_from(
  before: State,
  user_id: Str,
  now: Moment = march_5.start_of_day(),
  make_edit: fn(edit State),
) -> Text? {
  role = Role.from_name(user_id) else :camper
  var after = copy before, tx = saved_state.fake_tx(user_id, now, role.rank())
  make_edit(edit after)
  saved_state.run_rules(before, after, edit tx)
  tx.broken_rule.map(rule => "{rule.text()}")
}

test "only staff can set someone else's name" {
  expect broken_by(each("ann", "helper"), db => db.names.put("ann", "Ann")) is none
  expect broken_by("bo", db => db.names.put("ann", "Ann")) is not none
}

test "only the farm invites, apart from a booked camper's renewal once in ten minutes" {
  rule = "only the farm invites, apart from a booked camper's renewal"
  now = march_5.start_of_day()
  expect broken_by("helper", db => db.invited_at.put("bo", now)) is none
  expect broken_by("", db => db.invited_at.put("ann", now)) is none
  expect broken_by("", db => db.invited_at.put("bo", now)) == rule
  expect broken_by("", db => db.invited_at.put("ann", now - 10m)) == rule
  expect broken_by("", now + 72h, db => db.invited_at.put("ann", now + 72h)) == rule

  var invited = sample_state()
  invited.invited_at.put("ann", now)
  expect broken_from(invited, "", now + 9m, db => db.invited_at.put("ann", now + 9m)) == rule
  expect broken_from(invited, "", now + 10m, db => db.invited_at.put("ann", now + 10m)) is none
  expect broken_from(invited, "", db => db.invited_at.remove("ann")) == rule
}

const hook_up_on_2 = PitchFeature { pitch: 2, feature: :hook_up }

test "only the farmer changes the field" {
  user_id = each("farmer", "helper", "ann")
  renaming = broken_by(user_id, db => db.signs.put(1, Sign { name: "Oak", directions: "" }))
  joining = broken_by(user_id, db => db.borders.push(Border { low: 1, high: 2 }))
  ticking = broken_by(user_id, db => db.features.push(hook_up_on_2))
  expect [renaming, joining, ticking].all(broken => (broken is none) == (user_id == "farmer"))
}

test "a camper touches only their own bookings" {
  rule = "a camper touches only their own bookings"
  expect broken_by("ann", db => db.bookings.remove("ann")) is none
  expect broken_by("bo", db => db.bookings.remove("ann")) == rule
  expect broken_by("bo", db => db.bookings.put("new", booking_for("ann"))) == rule
  expect broken_by("bo", db => db.bookings.put("new", booking_for(none))) == rule
}

test "only the farm accepts a booking" {
  id = each("bo", "cy")  // Bo has asked, and Cy hasn't.
  accepted = booking_for(id, :booked)
  expect broken_by("helper", db => db.bookings.put(id, accepted)) is none
  expect broken_by(id, db => db.bookings.put(id, accepted)) == "only the farm decides"
}

test "only the farm pins a party" {
  pinned = Booking { ..booking_for("ann", :booked), pin: 2 }
  expect broken_by("helper", db => db.bookings.put("ann", pinned)) is none
  expect broken_by("ann", db => db.bookings.put("ann", pinned)) == "only the farm decides"
}

test "a booking keeps its weekend and its camper" {
  moved = each(booking_for("ann"), Booking { ..booking_for("bo"), friday: march_12 })
  expect broken_by("farmer", db => db.bookings.put("bo", moved))
    == "a booking keeps its weekend and its camper"
}

test "a booking only goes from asked to booked, or from either to canceled" {
  steps: List<Status> = [:asked, :booked, :canceled]
  (from, to) = (each(0..steps.size), each(0..steps.size))
  var before = State {}
  var tx = saved_state.fake_tx("farmer", march_5.start_of_day(), Role.farmer.rank())
  before.bookings.put("ann", booking_for("ann", steps[from]))
  var after = copy before
  after.bookings.put("ann", booking_for("ann", steps[to]))
  saved_state.run_rules(before, after, edit tx)
  expect (tx.broken_rule is none) == (from <= to)
}

test "no camper is given a second place" {
  rule = "no camper is given a second place"
  (anns, cys) = (booking_for("ann", :booked), booking_for("cy", :booked))
  expect broken_by("farmer", db => db.bookings.put("new", anns)) == rule
  expect broken_by("farmer", db => db.bookings.put("new", Booking { ..anns, friday: march_12 }))
    is none
  twice_at_once = broken_by("farmer", db => {
    for id in ["one", "two"] { db.bookings.put(id, cys) }
  })

  expect twice_at_once == rule
}

test "a double that's already saved can be pinned or canceled, but not accepted" {
  status: Status = each(:asked, :booked)
  var saved = sample_state()
  saved.bookings.put("double", booking_for("ann", status))
  (pinned, canceled) =
    (Booking { ..booking_for("ann", :booked), pin: 1 }, booking_for("ann", :canceled))
  expect broken_from(saved, "farmer", db => db.bookings.put("ann", pinned)) is none
  expect broken_from(saved, "farmer", db => db.bookings.put("double", canceled)) is none
  accepting = broken_from(saved, "farmer", db => db.bookings.put("double", pinned))
  expect (accepting is none) == (status is :booked)
}

test "a camper's request or booking isn't repeated" {
  rule = "a camper's request or booking isn't repeated"
  bos = booking_for("bo", :booked)
  expect broken_by("ann", db => db.bookings.put("new", booking_for("ann"))) == rule
  expect broken_by("farmer", db => db.bookings.put("new", bos)) == rule
  replacing = broken_by("farmer", db => {
    db.bookings.put("bo", booking_for("bo", :canceled))
    db.bookings.put("new", bos)
  })

  expect replacing == rule
}

test "a past weekend is fixed" {
  (later, rule) = (march_12.start_of_day(), "a past weekend is fixed")
  expect broken_by("farmer", later, db => db.bookings.remove("bo")) == rule
  expect broken_by("farmer", later, db => db.bookings.put("new", booking_for(none))) == rule
}

test "a stay that has begun is kept, though the farm can cancel it" {
  now = march_5.start_of_day() + each(24h, 71h)
  expect broken_by(each("ann", "farmer"), now, db => db.remove_booking("ann"))
    == "a stay that has begun is kept"
  expect broken_by("bo", now, db => db.remove_booking("bo")) is none
  canceled = booking_for("ann", :canceled)
  expect broken_by("ann", now, db => db.bookings.put("ann", canceled)) is not none
  expect broken_by("helper", now, db => db.bookings.put("ann", canceled)) is none
}

test "no weekend is overbooked" {
  more = each(4, 5)
  broken = broken_by("farmer", db => {
    for i in 0..more { db.bookings.put("{i}", booking_for(none, :booked)) }
  })

  expect (broken is none) == (more == 4)
}

type Misfit = sixth_party | shared_pin | stray_answers | wrong_owner | bad_plan

test "a release only starts on valid rows" {
  misfit: Misfit? = each(none, :sixth_party, :shared_pin, :stray_answers, :wrong_owner, :bad_plan)
  pinned = Booking { ..booking_for(none, :booked), pin: 1 }
  empty = State {}
  var saved = copy empty
  var tx = saved_state.fake_tx("farmer", march_5.start_of_day(), Role.farmer.rank())
  for pin in all_pitches { saved.bookings.put("{pin}", Booking { ..pinned, pin }) }
  saved.bookings.put("next week", Booking { ..pinned, friday: march_12 })
  if misfit == :sixth_party { saved.bookings.put("6", booking_for(none, :booked)) }
  if misfit == :shared_pin { saved.bookings.put("5", pinned) }
  if misfit == :stray_answers { saved.answers.put("6", Private("", Answers {})) }
  if misfit == :wrong_owner { saved.answers.put("5", Private("ann", Answers {})) }
  if misfit == :bad_plan {
    save_plan(edit saved, [anns_place, Place { ..anns_place, booking_id: "bo" }])
  }

  expect validity.all_rows_are_valid(saved) == (misfit is none)
  saved_state.run_rules(empty, saved, edit tx)
  expect (tx.broken_rule is none) == (misfit is none)
}

test "saved answers and a plan that still lists a canceled party don't stop a release" {
  var saved = sample_state()
  save_plan(edit saved, [anns_place])
  saved.bookings.put("ann", booking_for("ann", each(:booked, :canceled)))
  expect validity.all_rows_are_valid(saved)
}

const anns_place = Place { booking_id: "ann", revision: 0, pitch: 1 }

fn save_plan(edit db: State, places: [Place]) {
  db.plans.put(march_5, Plan { borders: [], places: places.list() })
}

test "only the farm confirms a plan, and only until the weekend is over" {
  expect broken_by("helper", db => save_plan(edit db, [anns_place])) is none
  expect broken_by("ann", db => save_plan(edit db, [anns_place])) == "only the farm decides"
  expect broken_by("helper", march_12.start_of_day(), db => save_plan(edit db, [anns_place]))
    == "a past weekend is fixed"
}

type Slip =
  | old_answers
  | old_borders
  | ignored_pin
  | left_out
  | not_booked
  | shared_pitch
  | placed_twice

test "only a current plan is confirmed" {
  for slip in Slip.all {
    broken = broken_by("farmer", db => {
      db.bookings.put("cy", booking_for(none, :booked))
      var cys_place = Place { booking_id: "cy", revision: 0, pitch: 2 }
      match slip {
        :old_answers => db.bookings.put("cy", Booking { ..booking_for(none, :booked), revision: 1 })
        :old_borders => db.borders.push(Border { low: 1, high: 2 })
        :ignored_pin => db.bookings.put("cy", Booking { ..booking_for(none, :booked), pin: 3 })
        :left_out => db.bookings.put("di", booking_for(none, :booked))
        :not_booked => cys_place.booking_id = "bo"
        :shared_pitch => cys_place.pitch = 1
        :placed_twice => cys_place.booking_id = "ann"
      }

      save_plan(edit db, [anns_place, cys_place])
    })

    expect broken == "only a current plan is confirmed"
  }
}

test "a plan isn't confirmed along with a new pin or border" {
  is_pin = each(true, false)
  broken = broken_by("farmer", db => {
    if is_pin {
      db.bookings.put("ann", Booking { ..booking_for("ann", :booked), pin: 1 })
    } else {
      db.borders.push(Border { low: 1, high: 2 })
    }

    db.plans.put(march_5, Plan { borders: db.borders, places: [anns_place] })
  })

  expect broken == "a plan is confirmed by itself"
}

test "a plan isn't confirmed along with a change to what a pitch has" {
  broken = broken_by("farmer", db => {
    db.features.push(hook_up_on_2)
    save_plan(edit db, [anns_place])
  })

  expect broken == "a plan is confirmed by itself"
}

fn answer_for_bo(edit db: State, owner: Str = "bo", revision: Size = 1) {
  db.answers.put("bo", Private(owner, Answers {}))
  db.bookings.put("bo", Booking { ..booking_for("bo"), revision })
}

test "only a camper answers for themselves, in their own name and with a new revision" {
  expect broken_by("bo", db => answer_for_bo(edit db)) is none
  expect broken_by("farmer", db => answer_for_bo(edit db)) == "nobody answers for a camper"
  expect broken_by("bo", db => answer_for_bo(edit db, owner: "ann"))
    == "answers belong with their booking"
  expect broken_by("bo", db => answer_for_bo(edit db, revision: 0))
    == "new answers get a new revision"
}

test "answers don't outlast their booking, and a revision isn't wound back" {
  expect broken_by("flo", db => db.remove_booking("flo")) is none
  expect broken_by("flo", db => db.bookings.remove("flo")) == "answers belong with their booking"
  expect broken_by("flo", db => db.bookings.put("flo", booking_for("flo")))
    == "new answers get a new revision"
}

// ## Promises

const promised_ann = Booking { ..booking_for("ann", :booked), promises: [:hook_up] }

// The only hook-up is on pitch 2.
fn with_hook_up(is_promised: Bool) -> State {
  var db = sample_state()
  db.features.push(hook_up_on_2)
  if is_promised { db.bookings.put("ann", promised_ann) }
  db
}

test "only the farm makes a promise" {
  before = with_hook_up(false)
  expect broken_from(before, "helper", db => db.bookings.put("ann", promised_ann)) is none
  expect broken_from(before, "ann", db => db.bookings.put("ann", promised_ann))
    == "only the farm decides"
}

test "pins and promises can all be kept, until their weekend is over" {
  (before, rule) = (with_hook_up(true), "pins and promises can all be kept")
  cys = booking_for("cy", :booked)
  rival = each(Booking { ..cys, pin: 2 }, Booking { ..cys, promises: [:hook_up] })
  expect broken_from(before, "farmer", db => db.bookings.put("cy", rival)) == rule
  expect broken_from(before, "farmer", db => db.features.clear()) == rule
  expect broken_from(before, "farmer", march_12.start_of_day(), db => db.features.clear()) is none
}

test "a plan that breaks a promise isn't confirmed" {
  before = with_hook_up(true)
  expect broken_from(before, "farmer", db => save_plan(edit db, [anns_place]))
    == "only a current plan is confirmed"
  expect broken_from(before, "farmer", db => save_plan(edit db, [Place { ..anns_place, pitch: 2 }]))
    is none
}
